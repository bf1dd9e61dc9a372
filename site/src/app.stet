import icons { Icon }
import ./form/board { Board }
import ./form/class_picker { ClassPicker }
import ./rules/school
import ./state

view Page() {
  <div class="page">
    <header class="masthead">
      <Icon name={icons.bus}/>
      <div>
        <h1>"Odd Day Lunch Counts"</h1>
        <p>"{school.name} kitchen"</p>
      </div>
    </header>
    <main class="with-board">
      <div>
        <h2 class="step-heading">"Which classes are having an odd day?"</h2>
        <p class="lead">
          "This is a normal day's lunch. Check every class that has a trip, exams or any other change."
        </p>
        <ClassPicker/>
      </div>
      <Board plan={state.plan}/>
    </main>
  </div>
}
