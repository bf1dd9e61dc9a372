// The parts of a card's last two questions, which she can skip: the head count, and who stays.
import ../rules/school { Pupil, Room }

// It gives its answer in a line even while it's folded. Its children are a panel for each class.
pub view Fold(title: Str, answer: Str, children: view(), ...details) {
  <details ...>
    <summary><span><b>"{title}:"</b> " {answer}"</span></summary>
    <div class="rooms">children()</div>
  </details>
}

pub view RoomPanel(heading: Str, children: view()) {
  <div class="room">
    <h4 class="caps">{heading}</h4>
    children()
  </div>
}

// A child with an allergy, and the control that asks about that child.
pub view PupilRow(pupil: Pupil, children: view()) {
  <label>
    <span class="pupil">"◆ {pupil.label} " <small>{pupil.diet.label}</small></span>
    children()
  </label>
}

// A list only offers the numbers that are possible, so there's nothing to mistype.
pub view NumberPicker(label: Str, room: Room, number: Int, most: Int, on.pick: Int) {
  <label>
    {label}
    <select aria-label="{label} in {room.label}" value={number} on.change={on.pick(value)}>
      for choice in 0..=most { <option value="{choice}">"{choice}"</option> }
    </select>
  </label>
}
