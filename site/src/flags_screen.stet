// A breeder's lists of the open flags and the lost plots.
import fields
import time
import extra/data_table { DataTable }
import ../../share/days { date_of }
import ../../src/losses { ListedLoss, Version }
import ../../src/trials { Overview }
import ./date_cell { DateCell }
import ./loss_card { DismissButton, RestoreButton }
import ./ticked_plots { ticked_plots, WriteOffTickedButton, WriteOffTickedDialog }
import ./trial_frame { TrialFrame }

// `date` is the flag's day, or the day of loss.
data LossRow {
  plot: Text,
  variety: Text?,
  date: time.Date,
  by: Text,
  reason: Text?,
  version: Version,
}

LossRow is fields.Fields

fn LossRow.new(listed: ListedLoss) -> LossRow {
  ListedLoss { plot, step } = listed
  LossRow {
    plot: "{plot.number}",
    variety: plot.variety,
    date: date_of(plot.evidence.loss()?.lost_on else step.day),
    by: step.by,
    reason: step.reason,
    version: plot.version,
  }
}

fn columns(date_label: Str) -> List<data_table.Column> {
  [
    data_table.column("plot", "Plot"),
    data_table.column("variety", "Variety"),
    data_table.column("date", date_label),
    data_table.column("by", "By"),
    data_table.column("reason", "Reason", cell_class: "reason"),
    data_table.actions_column("Actions", width: 104),
  ]
}

view FlagsScreen(trial_id: Text) at "/trials/{trial_id}/flags" in TrialFrame {
  live trial = await Server.trials.overview(trial_id)
  live listed = await Server.losses.list(trial_id)

  <OpenFlags
    trial={@trial}
    rows={@listed.filter(it => it.plot.status != :lost).map(it => LossRow(it))}
  />
  <LostPlots
    trial={@trial}
    rows={@listed.filter(it => it.plot.status == :lost).map(it => LossRow(it))}
  />
}

view OpenFlags(trial: Overview, rows: List<LossRow>) {
  live table = data_table.table(rows, row => row.plot, columns("Flagged on"), selectable: true)
  live ticked = ticked_plots(@table, row => row.version)

  <div class="stack open-flags">
    <hgroup>
      <h2 class="headline">"Open flags"</h2>
      <p>
        "A flagged plot is walked and compared as usual until you write it off. To include plots that nobody has flagged, tick them under Plots."
      </p>
    </hgroup>
    <DataTable table={@table} label="Open flags" empty="No plot is flagged.">
      view cell(row, field) {
        match field {
          "plot" => <a href="/trials/{trial.id}/plots/{row.plot}">{row.plot}</a>
          "date" => <DateCell date={row.date}/>
          "actions" => <DismissButton trial_id={trial.id} version={row.version}/>
          else => "{@table.cell_text(row, field)}"
        }
      }
      view buttons() {
        <WriteOffTickedButton ticked={@ticked}/>
      }
    </DataTable>
  </div>
  <WriteOffTickedDialog trial={trial} ticked={@ticked}/>
}

view LostPlots(trial: Overview, rows: List<LossRow>) {
  live table = data_table.table(rows, row => row.plot, columns("Lost on"))

  <div class="stack lost-plots">
    <hgroup>
      <h2 class="headline">"Lost plots"</h2>
      <p>"If you restore one, its reports count just as they did before."</p>
    </hgroup>
    <DataTable table={@table} label="Lost plots" empty="No plot has been written off.">
      view cell(row, field) {
        match field {
          "plot" => <a href="/trials/{trial.id}/plots/{row.plot}">{row.plot}</a>
          "date" => <DateCell date={row.date}/>
          "actions" => <RestoreButton trial_id={trial.id} version={row.version}/>
          else => "{@table.cell_text(row, field)}"
        }
      }
    </DataTable>
  </div>
}
