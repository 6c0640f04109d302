// Where someone who stood at the wrong plot moves their report to the right one.
import calls
import widgets/dialog
import widgets/toasts
import ../../share/field { PlotNumber }
import ../../src/reports { ShownReport }
import ./check_in_form { is_meant }
import ./layout { Field }
import ./wording { visit_text }

pub view MoveDialog(trial_id: Text, number: PlotNumber, report: ShownReport, on.close) {
  live title = visit_text(report.visit)

  // Returns false if the scout thought better of it.
  fn move(typed: Int) -> Bool {
    to = PlotNumber.of(typed) else fail calls.not_found("This trial has no plot {typed}.")
    right = await Server.reports.of_plot(trial_id, to)

    // There's nothing to ask about a move that the server will refuse.
    if to != number and right.loss is none and not await is_meant(report.visit, right) {
      return false
    }

    await Server.reports.move(trial_id, number, report.index, to)
    toasts.show("Moved to plot {to}: {@title}", kind: :success)
    true
  }

  <dialog.Dialog aria-label="Move “{@title}”" on.close={on.close()}>
    <form key={report.index} on.submit={if await move(form) { await on.close() }}>
      <hgroup>
        <h2>"Move “{@title}”"</h2>
        <p>"It will count on the right plot, and stay struck out in plot {number}'s history."</p>
      </hgroup>
      <Field
        label="The right plot's number"
        name="typed"
        inputmode="numeric"
        autocomplete="off"
        required
      />
      <footer>
        <button type="button" on.click={on.close()}>"Cancel"</button>
        <button class="primary">"Move it"</button>
      </footer>
    </form>
  </dialog.Dialog>
}
