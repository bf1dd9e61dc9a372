// The form's steps. The current one is in the address, so the browser's Back goes back a step.
import icons { Icon }
import router
import widgets/tabs

pub table Step | label: Str {
  classes      | "Classes"
  questions    | "Questions"
  sheet        | "Kitchen sheet"
}

pub live current = Step.from_name(router.query("step") else "") else Step.classes

pub action go_to(step: Step) {
  restart if running

  router.step("?step={step.name}")
  await next_draw()
  Window.focus("step-heading")
  Window.scroll_to("top")
}

pub view StepTabs() {
  <tabs.Tabs
    id="steps"
    class="steps"
    aria-label="Steps"
    items={Step.all}
    selected={@current}
    on.select={router.step("?step={value.name}")}
  >
    view label(step) { {step.label} }
  </tabs.Tabs>
}

pub view StepHeading(children: view()) {
  <h2 id="step-heading" class="step-heading" tabindex="-1">children()</h2>
}

pub view NextButton(step: Step, children: view()) {
  <button class="primary" on.click={go_to(step)}>
    children() <Icon name={icons.arrow_right}/>
  </button>
}
