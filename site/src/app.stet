import widgets/tabs
import ./form/screens { ClassesStep, QuestionsStep }
import ./masthead { Masthead }
import ./sheet/sheet { SheetStep }
import ./steps { StepTabs }

view Page() {
  <div id="top" class="page">
    <Masthead/>
    <main>
      <StepTabs/>
      <tabs.Panel id="steps">
        match steps.current {
          :classes => <ClassesStep/>
          :questions => <QuestionsStep/>
          :sheet => <SheetStep/>
        }
      </tabs.Panel>
    </main>
  </div>
}
