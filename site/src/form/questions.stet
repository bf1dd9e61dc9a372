// The wording and the controls of each question. `Answers.questions` decides which are asked.
import icons
import ../rules/answers {
  Answers, Question, Reason, earliest_departure, earliest_return, is_in_time,
}
import ../rules/clock { at, spoken }
import ../rules/day { Party }
import ../rules/school { Pupil, Sitting }
import ../state
import ./fields { Choice, TimeField }

const likely_returns = [at(10, 30), at(11, 15), at(12, 0), at(12, 45), at(14, 0)]
const likely_departures = [at(8, 15), at(8, 45), at(9, 15), at(9, 45), at(10, 15)]

table title(question: Question) -> Str {
  :reason      => "What's different?"
  :back        => "When are they back at school?"
  :late_lunch  => "That's too late for their usual sitting. Sack lunches, or a later sitting?"
  :leaves      => "When does the bus leave?"
  :destination => "Where is it going?"
  :sitting     => "Which sitting can they come to?"
}

table describe(reason: Reason) -> (Str, Str, icons.Drawing) {
  :trip         => ("Field trip", "Off on a bus", icons.bus)
  :new_schedule => ("New schedule", "Exams, an assembly", icons.clock)
  :no_lunch     => ("No lunch", "A half day, a party", icons.utensils_crossed)
  :head_count   => ("Head count", "Only the numbers", icons.users)
}

pub view Questions(party: Party, given: Answers) {
  <ol class="questions">
    for question in given.questions(party.usual_sitting()) {
      <li>
        <fieldset>
          <legend>{title(question)}</legend>
          match question {
            :reason => <AskReason party={party} given={given}/>
            :back => <AskReturn party={party} given={given}/>
            :late_lunch => <AskLateLunch party={party} given={given}/>
            :leaves => <AskDeparture party={party} given={given}/>
            :destination => <AskDestination party={party} given={given}/>
            :sitting => <AskSitting party={party} given={given}/>
          }
        </fieldset>
      </li>
    }
    if given.reason is some(:no_lunch) {
      for pupil in party.rooms().flat_map(room => room.pupils()) {
        <li><AskTray pupil={pupil}/></li>
      }
    }
  </ol>
}

view AskReason(party: Party, given: Answers) {
  <div class="choices">
    for reason in Reason.all {
      (label, hint, icon) = describe(reason)
      <Choice
        group="reason-{party.first_room().name}"
        label={label}
        hint={hint}
        icon={icon}
        is_chosen={given.reason == reason}
        on.choose={state.answer(party, :reason(reason))}
      />
    }
  </div>
}

view AskReturn(party: Party, given: Answers) {
  <TimeField
    label="Back at school"
    time={given.back}
    likely={likely_returns}
    on.set={state.answer(party, :back(value))}
  />

  back = given.back else return
  usual = party.usual_sitting()

  if back < earliest_return {
    <p class="problem" role="alert">
      "{spoken(back)} is too early for a return. Did you mean pm? "
      "A class that's really back before {spoken(earliest_return)} eats as usual, so “Head count” will do."
    </p>
  } else if is_in_time(back, usual) {
    <p class="remark">"That leaves time to wash up and eat at {spoken(usual.starts)} as usual."</p>
  }
}

view AskLateLunch(party: Party, given: Answers) {
  back = given.back else return

  <div class="choices">
    <Choice
      group="late-{party.first_room().name}"
      label="Sack lunches"
      hint="In a cooler on the bus"
      icon={icons.shopping_bag}
      is_chosen={given.late_lunch is some(:sacks)}
      on.choose={state.answer(party, :late_lunch(:sacks))}
    />
    for sitting in Sitting.all if sitting.starts > party.usual_sitting().starts {
      can_come = is_in_time(back, sitting)
      <Choice
        group="late-{party.first_room().name}"
        label={sitting.label}
        hint={
          if can_come { spoken(sitting.starts) } else { "They'd miss {spoken(sitting.starts)}" }
        }
        icon={icons.utensils}
        is_chosen={can_come and given.late_lunch == :later(sitting)}
        is_disabled={not can_come}
        on.choose={state.answer(party, :late_lunch(:later(sitting)))}
      />
    }
  </div>
  if given.late_lunch is some(:later(sitting)) and not is_in_time(back, sitting) {
    deadline = spoken(sitting.starts - school.wash_up_minutes)
    <p class="problem" role="alert">
      "To eat at {spoken(sitting.starts)} they'd have to be back by {deadline}. Choose again."
    </p>
  }
}

view AskDeparture(party: Party, given: Answers) {
  <TimeField
    label="Bus leaves"
    time={given.leaves}
    likely={likely_departures}
    on.set={state.answer(party, :leaves(value))}
  />

  leaves = given.leaves else return

  if leaves < earliest_departure {
    <p class="problem" role="alert">
      "The kitchen can't pack for a bus before {spoken(earliest_departure)}. Did you mean pm?"
    </p>
  } else if given.back is some(back) and leaves >= back {
    <p class="problem" role="alert">"The bus has to leave before it's back, at {spoken(back)}."</p>
  } else if leaves >= party.usual_sitting().starts + school.sitting_minutes {
    <p class="remark">
      "Their usual sitting is over by then. If they'll eat it before they go, choose “Head count”."
    </p>
  }
}

view AskDestination(party: Party, given: Answers) {
  <input
    class="destination"
    aria-label="Destination"
    placeholder="Optional, for the cooler's tag"
    maxlength="40"
    value={given.destination}
    on.input={state.answer(party, :destination(value))}
  />
}

view AskSitting(party: Party, given: Answers) {
  <div class="choices">
    for sitting in Sitting.all {
      <Choice
        group="sitting-{party.first_room().name}"
        label={sitting.label}
        hint="{spoken(sitting.starts)}{if sitting == party.usual_sitting() { ", as usual" } else { "" }}"
        icon={icons.utensils}
        is_chosen={given.sitting == sitting}
        on.choose={state.answer(party, :sitting(sitting))}
      />
    }
  </div>
}

view AskTray(pupil: Pupil) {
  <fieldset data-pupil={pupil}>
    <legend>"Does {pupil.label} still need a meal?"</legend>
    <div class="choices">
      <Choice
        group="tray-{pupil.name}"
        label="Yes, send a tray"
        hint={pupil.diet.label}
        icon={icons.utensils}
        is_chosen={state.day.wants_tray(pupil)}
        on.choose={state.set_wants_tray(pupil, true)}
      />
      <Choice
        group="tray-{pupil.name}"
        label="No"
        hint="None for {pupil.label}"
        icon={icons.utensils_crossed}
        is_chosen={not state.day.wants_tray(pupil)}
        on.choose={state.set_wants_tray(pupil, false)}
      />
    </div>
  </fieldset>
}
