// A check-in with a note, or for an earlier day.
import time
import widgets/dialog
import widgets/toasts
import ../../share/days { date_of }
import ../../share/flowering { Stage, Visit }
import ../../src/reports { Note, PlotRecord }
import ../../src/trials { Overview }
import ./layout { Field }
import ./wording { visit_text }

pub view CheckInForm(trial: Overview, plot: PlotRecord) {
  // Returns false if the scout thought better of it.
  fn check_in(stage: Stage, date: time.Date, note: Note) -> Bool {
    visit = Visit { day: date.day_number(), stage }
    if not await is_meant(visit, plot) { return false }
    await Server.reports.check_in(trial.id, plot.number, stage, date, note)
    toasts.show("Saved: {visit_text(visit)}", kind: :success)
    true
  }

  // allow(unchecked-edit): this only adds a report, and today's date is a suggestion.
  <form class="card" on.submit={if await check_in(form) { form.reset() }}>
    <h3>"Check in"</h3>
    <fieldset>
      <legend>"What did you see?"</legend>
      for stage in Stage.all {
        <label><input type="radio" name="stage" value={stage.name} required/> {stage.label}</label>
      }
    </fieldset>
    <Field
      label="Day of the visit"
      name="date"
      type="date"
      value="{date_of(trial.today)}"
      required
    />
    <Field label="Note" name="note" placeholder="Optional" autocomplete="off"/>
    <button class="primary">"Save report"</button>
  </form>
}

// Only a breeder can end a dispute, so a scout is asked before starting one.
fn is_meant(visit: Visit, plot: PlotRecord) -> Bool {
  other = plot.reports.first_where(it => it.counts and it.visit.contradicts(visit)) else return true
  await dialog.confirm(
    "This contradicts “{visit_text(other.visit)}” by {other.scout}",
    detail: "Both will be kept, and the plot will be left out of comparisons until a breeder chooses.",
    accept: "Report it anyway",
  )
}
