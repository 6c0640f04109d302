// A check-in with a note, or for an earlier day.
import locale
import time
import widgets/dialog
import widgets/toasts
import ../../share/days { date_of, Day }
import ../../share/flowering { Stage, Visit }
import ../../src/reports { Note, PlotRecord }
import ../../src/trials { Overview }
import ./layout { Field }
import ./wording { visit_text }

pub view CheckInForm(trial: Overview, plot: PlotRecord) {
  // The day when the scout said what they saw. The report keeps it if it's only sent tomorrow.
  var seen_on: Day? = none

  // Returns false if the scout thought better of it.
  fn check_in(stage: Stage, date: time.Date, note: Note) -> Bool {
    visit = Visit { day: date.day_number(), stage }
    if not await is_meant(visit, plot) { return false }
    await Server.reports.check_in(trial.id, plot.number, stage, date, note)
    @seen_on = none
    toasts.show("Saved: {visit_text(visit)}", kind: :success)
    true
  }

  // allow(unchecked-edit): this only adds a report, and today's date is a suggestion.
  <form class="card" on.submit={if await check_in(form) { form.reset() }}>
    <h3>"Check in"</h3>
    <fieldset>
      <legend>"What did you see?"</legend>
      for stage in Stage.all {
        <label>
          <input
            type="radio"
            name="stage"
            value={stage.name}
            required
            on.change={@seen_on = day_in_field(trial, Clock.now())}
          />
          {stage.label}
        </label>
      }
    </fieldset>
    <Field
      label="Day of the visit"
      name="date"
      type="date"
      value="{date_of(@seen_on else trial.today)}"
      required
    />
    <Field label="Note" name="note" placeholder="Optional" autocomplete="off"/>
    <button class="primary">"Save report"</button>
  </form>
}

// `trial.today` falls behind while there's no signal, so this asks the phone's clock too.
fn day_in_field(trial: Overview, now: Moment) -> Day {
  max(trial.today, locale.local_date(now, trial.zone)?.day_number() else trial.today)
}

// Only a breeder can end a dispute, so a scout is asked before starting one.
pub fn is_meant(visit: Visit, plot: PlotRecord) -> Bool {
  other = plot.reports.first_where(it => it.counts and it.visit.contradicts(visit)) else return true
  await dialog.confirm(
    "This contradicts “{visit_text(other.visit)}” by {other.scout}",
    detail: "Both will be kept, and the plot will be left out of comparisons until a breeder chooses.",
    accept: "Report it anyway",
  )
}
