// A plot's reports, including those that no longer count.
import calls
import widgets/dialog
import ../../src/disputes
import ../../src/reports { PlotRecord, ShownReport }
import ./move_dialog { MoveDialog }
import ./wording { visit_text }

pub view ReportList(trial_id: Text, plot: PlotRecord, may_rule: Bool) {
  var moving: ShownReport? = none

  <h3>"Reports"</h3>
  if plot.reports.is_empty() {
    <p class="empty">"Nobody has checked in on this plot yet."</p>
  }
  <ul class="list reports">
    for report in plot.reports.reversed() {
      <ReportRow
        trial_id={trial_id}
        plot={plot}
        report={report}
        may_rule={may_rule}
        on.move={@moving = report}
      />
    }
  </ul>
  if @moving is some(report) {
    <MoveDialog trial_id={trial_id} number={plot.number} report={report} on.close={@moving = none}/>
  }
}

view ReportRow(trial_id: Text, plot: PlotRecord, report: ShownReport, may_rule: Bool, on.move) {
  live title = visit_text(report.visit)

  fn withdraw() {
    detail = "It stays in the plot's history, but no longer counts."
    if await dialog.confirm("Withdraw “{@title}”?", detail, accept: "Withdraw it") {
      await Server.reports.withdraw(trial_id, plot.number, report.index)
    }
  }

  <li>
    <span class="swatch is-{report.visit.stage.name}"></span>
    <ReportText report={report}/>
    if report.is_contested { <span class="badge warning">"Contradicted"</span> }
    if standing_text(report) is some(text) { <span class="badge">{text}</span> }
    <div class="row report-buttons">
      if report.may_move {
        <button class="ghost small" aria-label="Wrong plot? {@title}" on.click={on.move()}>
          "Wrong plot?"
        </button>
      }
      if report.may_withdraw {
        <button class="ghost small" aria-label="Withdraw {@title}" on.click={await withdraw()}>
          "Withdraw"
        </button>
      }
      if may_rule {
        <RulingButtons trial_id={trial_id} plot={plot} report={report}/>
      }
    </div>
  </li>
}

view RulingButtons(trial_id: Text, plot: PlotRecord, report: ShownReport) {
  live title = visit_text(report.visit)
  live decision = calls.deciding_on(plot.revision)

  fn choose() {
    detail = "It will count, and any report that contradicts it will be set aside."
    if await dialog.confirm("Choose “{@title}”?", detail, accept: "Choose it") {
      await Server.disputes.choose(trial_id, plot.number, report.index, @decision.seen)
    }
  }

  fn set_aside() {
    detail = "It stays in the plot's history, but no longer counts."
    if await dialog.confirm("Set aside “{@title}”?", detail, accept: "Set it aside") {
      await Server.disputes.set_aside(trial_id, plot.number, report.index, @decision.seen)
    }
  }

  if report.is_contested or report.standing == :set_aside {
    <button class="small" aria-label="Choose {@title}" on.click={await choose()}>"Choose"</button>
  } else if report.counts {
    <button class="ghost small" aria-label="Set aside {@title}" on.click={await set_aside()}>
      "Set aside"
    </button>
  }
}

pub view ReportText(report: ShownReport) {
  <div class="report-text">
    if report.counts {
      <b>{visit_text(report.visit)}</b>
    } else {
      <s>{visit_text(report.visit)}</s>
    }
    <small>
      {report.scout}
      if not report.note.is_blank() { ": “{report.note}”" }
    </small>
    if report.moved_from is some(number) { <small>"Moved from {number}"</small> }
  </div>
}

fn standing_text(report: ShownReport) -> Text? {
  match report.standing {
    :filed => none
    :withdrawn => "Withdrawn"
    :moved(to) => "Moved to {to}"
    :upheld => "Chosen by {try report.breeder}"
    :set_aside => "Set aside by {try report.breeder}"
  }
}
