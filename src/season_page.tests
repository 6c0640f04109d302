// Reads the screens back each evening of a drawn season, and compares them with the plain model.
import test_tabs { BrowserTab, css }
import server/scenarios
import ../share/comparing { Verdict }
import ./plain_trial { plain_name, PlainPlot }
import ./season { play_season, Season }

with scenarios, test_tabs

// Row by row, turning round after each that has a stop.
fn walking_order(plots: [PlainPlot]) -> List<PlainPlot> {
  var walk = List<PlainPlot>()
  for turns, row in Set.of(plots.map(plot => plot.number / 100)).into_list() {
    stops = plots.filter(plot => plot.number / 100 == row)
    walk += if turns % 2 == 0 { stops } else { stops.reversed() }
  }

  walk
}

fn numbers(plots: [PlainPlot]) -> List<Text> { plots.map(plot => "{plot.number}") }

fn expect_walk(tab: BrowserTab, season: Season, next_walk: Int, with_close: Bool) {
  model = season.model
  tab.visit("/trials/{season.id}")
  if not model.is_closed and model.first_day <= model.today {
    if next_walk > 1 { tab.type("Next walk", "in {next_walk} days") }
    if with_close { tab.click(css(".options label", showing: "Add close plots")) }
  }

  stops = walking_order(model.plots.filter(plot => {
    model.need(plot, next_walk) is some(need) and (with_close or need != :close)
  }))

  checked = stops.filter(plot => model.is_checked(plot))
  expect tab.texts(css(".stake")) == numbers(stops)
  expect tab.texts(css(".checked .stake")) == numbers(checked)
  expect tab.texts(css(".field .ringed"))
    == numbers(model.plots.filter(plot => model.needs_look(plot, next_walk)))
  expect tab.texts(css(".why .badge")) == stops.filter_map(plot => {
    if plot.span() is none { return Text("In dispute") }
    if model.is_checked(plot) { none } else { Text((try model.need(plot, next_walk)).label) }
  })

  if not stops.is_empty() {
    left = stops.size - checked.size
    expect tab.is_visible("{checked.size} of {stops.size} checked")
    expect tab.is_visible(
      if left == 0 {
        "Today's walk is done"
      } else {
        "{left.with_noun("plot", "plots")} to check today"
      }
    )
  }
}

table badge_for(verdict: Verdict) -> Text {
  :earlier      => "Earlier"
  :later        => "Later"
  :unclear      => "Can't tell"
  :not_compared => "Not compared"
}

fn has_day_to_draw(plot: PlainPlot) -> Bool {
  if plot.is_lost() { return plot.last_alive() is not none }
  plot.span() is some((some(_), _) | (_, some(_)))
}

fn expect_varieties(tab: BrowserTab, season: Season) {
  tab.visit("/trials/{season.id}/varieties")
  if not season.model.plots.any(has_day_to_draw) {
    expect tab.is_visible("There are no spans to draw yet.")
    return
  }

  names = tab.texts(css(".line b"))
  expect names.map(name => plain_name(name)).sorted() == season.model.variety_names()
  for place, chosen in names {
    tab.click(css(".line:nth-child({place + 2}) button"))
    others = names.filter(name => name != chosen)
    expect tab.texts(css(".verdict"))
      == others.map(other => badge_for(season.model.verdict(other, chosen)))
  }
}

fn expect_disputes(tab: BrowserTab, season: Season) {
  tab.visit("/trials/{season.id}/disputes")
  disputed = season.model.plots.filter(plot => plot.span() is none)
  expect tab.texts(css("main h3"))
    == disputed.map(plot => Text("Plot {plot.number} · {plot.variety.trim()}"))
  expect tab.count(css(".choices li")) == disputed.sum(count_results)
}

// How many different sets of reports a choice could leave counting.
fn count_results(plot: PlainPlot) -> Int {
  var results = Set<List<Bool>>()
  for index in 0..plot.reports.size {
    if not plot.is_contested(index) { continue }
    var settled = copy plot
    settled.rule(:bea, index, :upheld)
    results.add(settled.reports.map(report => report.standing == :set_aside))
  }

  results.size
}

test "the screens agree with a plain model all season" {
  set_time_limit(5m)
  (seed, has_losses) = each((1, false), (2, false), (3, true))
  play_season(seed, has_losses, (season, is_evening) => {
    if not is_evening { return }
    (field, office) = (season.client(:ann).open_tab("/"), season.client(:bea).open_tab("/"))
    expect_walk(field, season, 1, false)
    expect_walk(field, season, min(2, season.model.limit), true)  // The limit is the longest break.
    expect_varieties(office, season)
    expect_disputes(office, season)
    field.close()
    office.close()
  })
}
