// The last step is the sheet to pin up in the kitchen.
import icons { Icon }
import locale
import ../rules/school
import ../state
import ../steps { StepHeading }
import ../totals { Totals }
import ./coolers { CoolersChapter }
import ./pans { PansChapter }
import ./preface { Preface }
import ./roll { RollChapter }
import ./tags { TagsChapter }

pub view SheetStep() {
  <div class="toolbar">
    <button class="ghost" on.click={steps.go_to(:questions)}>
      <Icon name={icons.arrow_left}/>"Change an answer"
    </button>
    <button class="primary" on.click={Window.print()}><Icon name={icons.printer}/>"Print"</button>
  </div>
  <div class="manual-page light">
    <RunningHead/>
    <header>
      <div>
        <span class="caps">"Lunch service for"</span>
        <StepHeading>{locale.date(state.date, style: :full)}</StepHeading>
        <i>{state.menu.label}</i>
      </div>
      <Totals plan={state.plan}/>
    </header>
    <Preface day={state.day} plan={state.plan}/>
    <CoolersChapter number={1} plan={state.plan}/>
    <PansChapter number={2} plan={state.plan} menu={state.menu}/>
    <RollChapter number={3} plan={state.plan}/>
    <TagsChapter number={4} coolers={state.plan.coolers_to_pack()}/>
  </div>
}

// It tops each sheet of paper, since the packers and the cooks may each have only their own.
view RunningHead() {
  <div class="running-head caps">
    <p>
      <span>{school.name}</span>
      <span class="on-paper">{locale.date(state.date, style: :full)}</span>
      if not state.day.unfinished().is_empty() { <b class="on-paper">"Draft"</b> }
      <span>"Kitchen manual"</span>
    </p>
  </div>
}
