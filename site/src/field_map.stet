// The field from above, with each plot colored by its status.
import ../../share/field { position_of, row_of }
import ../../share/flowering { Status }
import ../../src/trials { Overview }
import ../../src/walk { BoardPlot }
import ./trial_frame { StatusLabel }

pub view FieldMap(trial: Overview, plots: List<BoardPlot>) {
  live top_row = plots.map(plot => row_of(plot.number)).min() else 1

  <div class="card stack">
    <hgroup><h3>"The field"</h3><p>"A ring marks a plot that still needs a look today."</p></hgroup>
    <div class="field">
      for plot in plots {
        description = describe(plot)
        <a
          class="is-{plot.status.name}"
          class.ringed={plot.needs_look}
          style.grid-row="{row_of(plot.number) - @top_row + 1}"
          style.grid-column="{position_of(plot.number)}"
          href="/trials/{trial.id}/plots/{plot.number}"
          aria-label={description}
          data-tip={description}
        >
          "{plot.number}"
        </a>
      }
    </div>
    <Legend statuses={trial.statuses}/>
  </div>
}

fn describe(plot: BoardPlot) -> Text {
  ending = if plot.needs_look { ", needs a look" } else { "" }
  "Plot {plot.number}: {plot.status.label}{ending}"
}

// How many plots have each status.
pub view Legend(statuses: List<Status>) {
  <ul class="legend">
    for status in Status.all if statuses.has(status) {
      count = statuses.count(it => it == status)
      <li><StatusLabel status={status}/><b>" {count.with_commas()}"</b></li>
    }
  </ul>
}

pub view StatusStrip(statuses: List<Status>) {
  <div class="strip" aria-hidden="true">
    for status in Status.all if statuses.has(status) {
      <span class="is-{status.name}" style.flex-grow="{statuses.count(it => it == status)}"></span>
    }
  </div>
}
