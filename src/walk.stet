// The walking board.
import server/backend { Now, User }
import ../share/field { PlotNumber }
import ../share/flowering { Status }
import ../share/trial_settings { Limit }
import ../share/walking { Need, needs_look, Schedule }
import ./access
import ./history { History }
import ./losses { ShownStep }
import ./reports { ShownReport }
import ./state { State, Trial }

pub data BoardPlot {
  key number: PlotNumber,
  status: Status,
  need: Need?,  // why it's on today's walk, if it is
  needs_look: Bool,
  last_report: ShownReport?,  // from before today
  todays_reports: List<ShownReport>,
  flag: ShownStep?,
}
  // The screen's list goes by `need` and `todays_reports`, and its map by `needs_look`.
  where needs_look == (need is some(why) and why != :close and todays_reports.is_empty())

// Has every plot, since the board has a map of the field too.
export query board(
  user: User,
  db: State,
  now: Now,
  trial_id: Text,
  days_to_next_walk: Limit,
) -> List<BoardPlot> {
  spec saved = access.plots(db, user, trial_id)
  claim succeeds == (db.trials.row(trial_id) is not none)
  claim if succeeds and db.trials.row(trial_id) is some(its_trial) {
    schedule = Schedule { today: its_trial.today(now), limit: its_trial.limit, days_to_next_walk }
    result.size == saved.size and every i, (key, plot) in saved {
      result[i].number == key.1 and shows(result[i], plot, its_trial, schedule)
    }
  }

  trial = access.trial(db, user, trial_id)
  schedule = Schedule { today: trial.today(now), limit: trial.limit, days_to_next_walk }
  access.plots(db, user, trial_id)
    .map(((key, plot)) => on_board(db, user, trial, key.1, plot, schedule))
}

fn on_board(
  db: State,
  user: User,
  trial: Trial,
  number: PlotNumber,
  plot: History,
  schedule: Schedule,
) -> BoardPlot {
  claim result.number == number and shows(result, plot, trial, schedule)

  today = schedule.today
  is_walked = trial.is_walked_on(today) and not plot.is_lost()
  visits = plot.visits()
  counted = plot.counted_indexes()
  todays = counted.filter(i => plot.reports[i].visit.day >= today)

  // Both of those lists come from the reports that count.
  prove todays.is_empty()
    == (every report in plot.reports { not report.counts() or report.visit.day < today })

  BoardPlot {
    number,
    status: plot.status(trial.limit),
    need: if is_walked { plot.need(schedule) } else { none },
    needs_look: is_walked and needs_look(visits, schedule),
    last_report: counted
      .last_where(i => plot.reports[i].visit.day < today)
      .map(i => reports.shown(db, user, trial, plot, i)),
    todays_reports: todays.map(i => reports.shown(db, user, trial, plot, i)),
    flag: losses.open_flag(db, user, plot),
  }
}

spec fn shows(plot: BoardPlot, saved: History, trial: Trial, schedule: Schedule) -> Bool {
  visits = saved.visits()
  has_walk = not trial.is_closed and trial.first_day <= schedule.today and not saved.is_lost()
  plot.status == saved.status(trial.limit)
    and (plot.flag is not none) == saved.has_open_flag()
    and plot.need == (if has_walk { saved.need(schedule) } else { none })
    and plot.needs_look == (has_walk and needs_look(visits, schedule))
    and plot.todays_reports.is_empty() == (every visit in visits { visit.day < schedule.today })
}
