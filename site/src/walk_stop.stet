// One plot on the walk, which a scout checks in on with a single tap.
import icons { Icon }
import locale
import ../../share/days { date_of }
import ../../share/flowering { Stage }
import ../../src/reports { ShownReport }
import ../../src/trials { Overview }
import ../../src/walk { BoardPlot }
import ./route

pub view Stop(trial: Overview, plot: BoardPlot, on.flag) {
  live is_checked = route.is_checked(plot)

  <li class="stop" class.checked={@is_checked} tabindex="-1">
    <a class="stake is-{plot.status.name}" href="/trials/{trial.id}/plots/{plot.number}">
      "{plot.number}"
    </a>
    <div class="why">
      if plot.status == :disputed {
        <span class="badge warning">"In dispute"</span>
      } else if plot.need is some(need) and not @is_checked {
        <span class="badge" class.danger={need == :overdue}>{need.label}</span>
      }
      <LastSeen trial={trial} report={plot.last_report}/>
      if plot.flag is some(flag) {
        <p class="flag"><b>"Flagged as lost"</b>" by {flag.by}: “{flag.reason else ""}”"</p>
      }
    </div>
    <div class="flagging">
      if plot.flag is none {
        label = "Flag {plot.number} as lost"
        <button class="ghost" aria-label={label} data-tip={label} on.click={on.flag()}>
          <Icon name={icons.flag}/><span class="narrow-only">"Lost?"</span>
        </button>
      }
    </div>
    if @is_checked {
      <div class="found">
        for report in plot.todays_reports { <Found trial={trial} plot={plot} report={report}/> }
      </div>
    } else {
      <StageButtons trial={trial} plot={plot}/>
    }
  </li>
}

view LastSeen(trial: Overview, report: ShownReport?) {
  <small>
    if report is some(last) {
      "{last.visit.stage.label} {locale.relative_date(date_of(last.visit.day), date_of(trial.today))}"
      if not last.note.is_blank() { ": “{last.note}”" }
    } else {
      "No earlier visits"
    }
  </small>
}

view StageButtons(trial: Overview, plot: BoardPlot) {
  // On a slow connection, a tap on a second button could contradict the first.
  action check_in(stage: Stage) {
    skip if running

    await Server.reports.check_in(trial.id, plot.number, stage, none, "")
  }

  <div class="stages">
    for stage in Stage.all {
      <button
        class="is-{stage.name}"
        aria-label="{stage.label} in {plot.number}"
        disabled={check_in.running}
        on.click={check_in(stage)}
      >
        <span class="swatch"></span>{stage.label}
      </button>
    }
  </div>
}

view Found(trial: Overview, plot: BoardPlot, report: ShownReport) {
  <div class="row">
    <p><b>{report.visit.stage.label}</b>" today, says {report.scout}"</p>
    if report.may_withdraw {
      <button
        class="ghost small end"
        aria-label="Undo {plot.number}"
        on.click={await Server.reports.withdraw(trial.id, plot.number, report.index)}
      >
        "Undo"
      </button>
    }
  </div>
}
