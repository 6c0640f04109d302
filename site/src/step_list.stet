// A plot's flags and write-offs, and what became of them.
import ../../src/losses { ShownStep }
import ./wording { short_date }

pub view StepList(steps: List<ShownStep>) {
  if steps.is_empty() { return }

  <h3>"Flags and write-offs"</h3>
  <ul class="list steps">
    for step in steps.reversed() { <li><StepText step={step}/></li> }
  </ul>
}

pub view StepText(step: ShownStep) {
  <div class="report-text">
    <b>{title(step)}</b>
    <small>
      {step.by}
      if step.reason is some(reason) { ": “{reason}”" }
    </small>
  </div>
}

fn title(step: ShownStep) -> Text {
  day = short_date(step.day)
  match step.kind {
    :flagged => "Flagged as lost on {day}"
    :dismissed => "Flag dismissed on {day}"
    :written_off(lost_on) => "Written off on {day}, as lost on {short_date(lost_on)}"
    :restored => "Restored on {day}"
  }
}
