import icons { Icon }
import widgets/tabs
import ./form/screens { ClassesStep, QuestionsStep }
import ./rules/school
import ./sheet/sheet { SheetStep }
import ./steps { StepTabs }

view Page() {
  <div id="top" class="page">
    <header class="masthead">
      <Icon name={icons.bus}/>
      <div>
        <h1>"Odd Day Lunch Counts"</h1>
        <p>"{school.name} kitchen"</p>
      </div>
    </header>
    <main>
      <StepTabs/>
      <tabs.Panel id="steps">
        match steps.current {
          :classes => <ClassesStep/>
          :questions => <QuestionsStep/>
          :sheet => <SheetStep/>
        }
      </tabs.Panel>
    </main>
  </div>
}
