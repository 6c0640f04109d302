// Which of the board's plots the walk screen lists, and how many of those are left.
import ../../share/field { in_walking_order }
import ../../src/walk { BoardPlot }

pub fn stops_of(plots: [BoardPlot], with_close: Bool, from_far_end: Bool) -> List<BoardPlot> {
  claim is_permutation(
    result,
    plots.filter(plot => plot.need is not none and (with_close or plot.need != :close)),
  )

  wanted = plots.filter(plot => plot.need is some(need) and (need != :close or with_close))
  route = in_walking_order(wanted, plot => plot.number)
  if from_far_end { route.reversed() } else { route }
}

pub fn is_checked(stop: BoardPlot) -> Bool { not stop.todays_reports.is_empty() }

pub fn count_left(stops: [BoardPlot]) -> Int { stops.count(stop => not is_checked(stop)) }

// ## What must never happen

// No plot that needs a look is missing from the list or shown as checked, so the walk isn't called
// done while there is one. The count is of just those, and of any close plots that were asked for.
pub proof fn no_plot_is_missed(plots: [BoardPlot], with_close: Bool, from_far_end: Bool) {
  spec stops = stops_of(plots, with_close, from_far_end)
  claim every plot in plots {
    not plot.needs_look or (stops.has(plot) and not is_checked(plot))
  }

  claim count_left(stops) == plots.count(plot => {
    plot.needs_look or (with_close and plot.need == :close and plot.todays_reports.is_empty())
  })
}
