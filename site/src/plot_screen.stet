// One plot: its span, every report that it has had, and a form for another.
import ../../share/field { PlotNumber, position_of, row_of }
import ../../src/account
import ../../src/reports { PlotRecord }
import ../../src/trials
import ./check_in_form { CheckInForm }
import ./loss_card { LossCard }
import ./report_list { ReportList }
import ./step_list { StepList }
import ./timeline { AfterLoss, Axis, Bar, Dates, Key, Track, VisitDot }
import ./trial_frame { StatusLabel, TrialFrame }
import ./wording { loss_text, plot_title, span_text }
import ./variety_form { VarietyForm }
import ./write_off_form { WriteOffCard }

view PlotScreen(
  trial_id: Text,
  number: PlotNumber,
) at "/trials/{trial_id}/plots/{number}" in TrialFrame {
  live trial = await Server.trials.overview(trial_id)
  live plot = await Server.reports.of_plot(trial_id, number)
  live is_breeder = await Server.account.is_breeder()

  <title>"Plot {number} · {@trial.name}"</title>
  <div class="with-aside">
    <div class="stack">
      <SpanCard plot={@plot}/>
      <LossCard trial={@trial} plot={@plot} is_breeder={@is_breeder}/>
      <ReportList trial_id={trial_id} plot={@plot} may_rule={@is_breeder and @plot.loss is none}/>
      <StepList steps={@plot.steps}/>
    </div>
    <aside class="stack">
      if not @trial.is_closed and @plot.loss is none { <CheckInForm trial={@trial} plot={@plot}/> }
      if @is_breeder { <WriteOffCard trial={@trial} plot={@plot}/> }
      if @plot.variety is some(variety) {
        <VarietyForm
          trial_id={trial_id}
          number={number}
          variety={variety}
          may_remove={@plot.reports.is_empty() and @plot.steps.is_empty()}
        />
      }
    </aside>
  </div>
}

view SpanCard(plot: PlotRecord) {
  live visits = plot.reports.filter(report => report.counts).map(report => report.visit)
  live days = @visits.map(visit => visit.day) + [plot.loss?.lost_on].filter_map(day => day)

  <div class="card stack">
    <div class="row">
      <hgroup>
        <h2>{plot_title(plot.number, plot.variety)}</h2>
        <p>"Row {row_of(plot.number)}, position {position_of(plot.number)}"</p>
      </hgroup>
      <span class="end"><StatusLabel status={plot.status}/></span>
    </div>
    if plot.loss is some(loss) {
      <p class="headline">{loss_text(loss)}</p>
    } else if plot.span is some(span) {
      <p class="headline">{span_text(span)}</p>
    } else {
      <p class="alert warning">
        "The reports contradict each other. This plot is left out of comparisons until a breeder chooses."
      </p>
    }
    if Axis.covering(@days) is some(axis) {
      <div>
        <Track axis={axis} aria-hidden="true">
          if plot.loss is some(loss) {
            <AfterLoss axis={axis} lost_on={loss.lost_on}/>
          } else if plot.span is some(span) {
            <Bar axis={axis} span={span} status={plot.status} label={span_text(span)}/>
          }
          for i, visit in @visits key i { <VisitDot axis={axis} visit={visit}/> }
        </Track>
        <Dates axis={axis}/>
      </div>
      <Key visits={@visits} status={plot.status}/>
    }
  </div>
}
