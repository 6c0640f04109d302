// Every plot of a trial, in a table.
import fields
import icons { Icon }
import time
import extra/data_table { DataTable, FilterOption, Query }
import ../../share/days { date_of }
import ../../share/flowering { Status }
import ../../share/variety_names { variety_key }
import ../../src/account
import ../../src/losses { Version }
import ../../src/plots { ListedPlot }
import ../../src/trials
import ./date_cell { DateCell }
import ./plots_download { download_plots }
import ./ticked_plots { ticked_plots, WriteOffTickedButton, WriteOffTickedDialog }
import ./trial_frame { StatusLabel, TrialFrame }

data PlotRow {
  plot: Text,
  variety: Text?,
  status: Status,
  last_without: time.Date?,
  first_with: time.Date?,
  width: Int?,
  lost_on: time.Date?,
  version: Version,
}

PlotRow is fields.Fields

fn PlotRow.new(plot: ListedPlot, variety: Text?) -> PlotRow {
  (span, loss) = (plot.evidence.span(), plot.evidence.loss())
  PlotRow {
    plot: "{plot.number}",
    variety,
    status: plot.status,
    last_without: (span?.last_without else loss?.last_alive).map(date_of),
    first_with: (span?.first_with).map(date_of),
    width: span?.width(),
    lost_on: (loss?.lost_on).map(date_of),
    version: plot.version,
  }
}

// The table filters by exact text, so each variety is spelled as it is in its first plot.
fn rows_of(listed: [ListedPlot]) -> List<PlotRow> {
  var spellings = Map<Text, Text>()
  listed.map(plot => {
    PlotRow(plot, plot.variety.map(name => spellings.get_or_insert(variety_key(name), name)))
  })
}

fn columns(shows_varieties: Bool) -> List<data_table.Column> {
  statuses = Status.all.map(status => FilterOption { value: status.name, label: status.label })
  all = [
    data_table.column("plot", "Plot"),
    data_table.column("variety", "Variety", filter: true),
    data_table.column("status", "Status", options: statuses, cell_class: "card-top"),
    data_table.column("last_without", "Last without flowers"),
    data_table.column("first_with", "First with flowers"),
    data_table.column("width", "Span in days"),
    data_table.column("lost_on", "Lost on"),
  ]
  all.filter(column => shows_varieties or column.field != "variety")
}

// The table's state is in the address, so that Back from a plot returns to the same rows.
view PlotsScreen(
  trial_id: Text,
  edit search: Text = "",
  edit filter: Text = "",
  edit sort: Text = "",
  edit page: Int = 1,
  edit page_size: Int = 50,
) at "/trials/{trial_id}/plots" in TrialFrame {
  live trial = await Server.trials.overview(trial_id)
  live listed = await Server.plots.list(trial_id)
  live is_breeder = await Server.account.is_breeder()
  live rows = rows_of(@listed)
  live query = Query {
    search: @search,
    filter: @filter,
    sort: @sort,
    page: @page,
    page_size: @page_size,
  }

  live table = data_table.table(
    @rows,
    row => row.plot,
    columns(@is_breeder),
    @query,
    selectable: @is_breeder,
    on.query: (@search, @filter, @sort, @page, @page_size) = value.parts(),
  )

  live ticked = ticked_plots(@table, row => row.version)

  // Saves every row that the search and the filters leave, from all of the table's pages.
  fn download() {
    shown = @table.visible_columns
    download_plots(shown, @table.matching_rows().map(row => @table.cell_texts(row, shown)))
  }

  <DataTable table={@table} label="Plots" empty="No plots have been laid out yet.">
    view cell(row, field) {
      match field {
        "plot" => <a class="row-link" href="/trials/{trial_id}/plots/{row.plot}">{row.plot}</a>
        "status" => <StatusLabel status={row.status}/>
        "last_without" => <DateCell date={row.last_without}/>
        "first_with" => <DateCell date={row.first_with}/>
        "lost_on" => <DateCell date={row.lost_on}/>
        else => "{@table.cell_text(row, field)}"
      }
    }
    view buttons() {
      <button on.click={download()}><Icon name={icons.download}/>"Download"</button>
      if @is_breeder {
        <WriteOffTickedButton ticked={@ticked}/>
        <a class="button" href="/trials/{trial_id}/lay-out"><Icon name={icons.plus}/>"Add plots"</a>
      }
    }
  </DataTable>
  <WriteOffTickedDialog trial={@trial} ticked={@ticked}/>
}
