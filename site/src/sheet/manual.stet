// The furniture of a workshop manual: numbered chapters, jobs and figures.
import markup
import ../rules/school { Pupil }

pub view Chapter(number: Int, title: Str, summary: Str, children: view()) {
  <section class="chapter" aria-label={title}>
    <header>
      <h3><span>"{number}"</span> " {title}"</h3>
      <p class="summary">{summary}</p>
    </header>
    children()
  </section>
}

// Instructions on the left, and their figure on the right.
pub view Job(number: Str, title: Str, caption: Str, drawing: view(), children: view()) {
  <article class="job" data-job={markup.attribute_text(number)}>
    <div>
      <h4>"{number} {title}"</h4>
      children()
    </div>
    <figure>
      drawing()
      <figcaption><b>"Fig. {number}"</b> " {caption}"</figcaption>
    </figure>
  </article>
}

pub view AllergyInstruction(
  verb: Str,
  pupil: Pupil,
  contents: Str,
  is_sent: Bool = false,
  with_host: Text? = none,
) {
  host = with_host.map(phrase => ", {phrase}") else ""

  <li class="allergy">
    <b>"{pupil.diet.label}: {verb} for {pupil.label}, {pupil.room.label}{host}."</b>
    " {contents}."
    if is_sent { " " <strong>"Send it to the classroom."</strong> }
  </li>
}
