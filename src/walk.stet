// The walking board.
import server/backend { Now, User }
import ../share/field { PlotNumber }
import ../share/flowering { Status, status_of }
import ../share/trial_settings { Limit }
import ../share/walking { Need, need_of, needs_look, Schedule }
import ./access
import ./reports { ShownReport }
import ./state { State }

pub data BoardPlot {
  key number: PlotNumber,
  status: Status,
  need: Need?,  // why it's on today's walk, if it is
  needs_look: Bool,
  last_report: ShownReport?,  // from before today
  todays_reports: List<ShownReport>,
}

// Has every plot, since the board has a map of the field too.
export query board(
  user: User,
  db: State,
  now: Now,
  trial_id: Text,
  days_to_next_walk: Limit,
) -> List<BoardPlot> {
  trial = access.trial(db, user, trial_id)
  today = trial.today(now)
  schedule = Schedule { today, limit: trial.limit, days_to_next_walk }
  is_walked = trial.is_walked_on(today)

  access.plots(db, user, trial_id).map(((key, plot)) => {
    visits = plot.visits()
    counted = plot.counted_indexes()
    BoardPlot {
      number: key.1,
      status: status_of(visits, trial.limit),
      need: if is_walked { need_of(visits, schedule) } else { none },
      needs_look: is_walked and needs_look(visits, schedule),
      last_report: counted
        .last_where(i => plot.reports[i].visit.day < today)
        .map(i => reports.shown(db, user, trial, plot, i)),
      todays_reports: counted
        .filter(i => plot.reports[i].visit.day >= today)
        .map(i => reports.shown(db, user, trial, plot, i)),
    }
  })
}
