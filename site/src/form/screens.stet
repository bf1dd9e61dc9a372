// The two steps in which she fills in the form, each with the board beside it.
import ../state
import ../steps { NextButton, StepHeading }
import ../wording { listed, party_name }
import ./board { Board }
import ./class_picker { ClassPicker }
import ./party_card { PartyCard }

fn try_example() {
  state.load_example()
  steps.go_to(:questions)
}

pub view ClassesStep() {
  <BesideBoard>
    <StepHeading>"Which classes are having an odd day?"</StepHeading>
    <p class="lead">
      "Here's a normal day. Check each class that has a trip, exams or another change, "
      "answer a few questions, and get the pans to cook and the coolers to pack."
    </p>
    <ClassPicker/>
    <footer class="step-footer">
      names = state.day.parties().map(party_name)
      if names.is_empty() {
        <p>
          "No classes are checked. "
          <button class="link" on.click={try_example()}>"Try a zoo day"</button>
        </p>
      } else {
        <p>{listed(names)}</p>
      }
      <NextButton step={:questions}>"On to the questions"</NextButton>
    </footer>
  </BesideBoard>
}

pub view QuestionsStep() {
  <BesideBoard>
    <StepHeading>"What happens to their lunch?"</StepHeading>
    <p class="lead">
      "Change any answer you like. A question that no longer applies stops counting."
    </p>
    if state.day.parties().is_empty() {
      <div class="empty">
        <p>"No classes are checked, so there's nothing to ask."</p>
        <button on.click={steps.go_to(:classes)}>"Choose classes"</button>
      </div>
    }
    for party in state.day.parties() key party.first_room() { <PartyCard party={party}/> }
    <footer class="step-footer">
      names = state.day.unfinished().map(party_name)
      <p>
        if names.is_empty() {
          "Nothing is left to answer."
        } else {
          "Still to answer: {listed(names)}"
        }
      </p>
      <NextButton step={:sheet}>"See the kitchen sheet"</NextButton>
    </footer>
  </BesideBoard>
}

view BesideBoard(children: view()) {
  <div class="with-board">
    <div>children()</div>
    <Board plan={state.plan}/>
  </div>
}
