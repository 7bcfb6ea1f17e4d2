// The page's screens, in the order that a family goes through them.
import icons { Icon }

pub table Step | label: Str {
  events       | "Events"
  wording      | "Wording"
  guests       | "Guests"
  proofs       | "Proofs"
  quantities   | "Print run"
  envelopes    | "Envelopes"
}

pub view StepLinks(current: Step) {
  <nav aria-label="Steps">
    for step in Step.all {
      <a href="?step={step.name}" aria-current={if step == current { "page" }}>
        <StepIcon step={step}/>{step.label}
      </a>
    }
  </nav>
}

view StepIcon(step: Step) {
  match step {
    :events => <Icon name={icons.calendar_heart}/>
    :wording => <Icon name={icons.feather}/>
    :guests => <Icon name={icons.users}/>
    :proofs => <Icon name={icons.stamp}/>
    :quantities => <Icon name={icons.printer}/>
    :envelopes => <Icon name={icons.mail}/>
  }
}

pub view NextStep(current: Step) {
  if Step.all.get(Int(current) + 1) is some(next) {
    <footer class="row next-step screen-only">
      <a class="button end" href="?step={next.name}">
        "Next: {next.label}"<Icon name={icons.arrow_right}/>
      </a>
    </footer>
  }
}
