// Checking in on a plot, putting a slip right, and reading what has been reported there.
import calls
import time
import server/backend { Now, Tx, User }
import ../share/days { date_of, Day }
import ../share/field { PlotNumber }
import ../share/flowering { Loss, loss_of, Span, span_of, Stage, Status, Visit }
import ../share/reporting { Report }
import ../share/variety_names { VarietyName }
import ./access
import ./account
import ./history { History, max_reports_each, Version }
import ./losses { ShownStep }
import ./state { PlotKey, State, Trial }

pub type Note = reporting.Note
pub type Standing = reporting.Standing

pub data ShownReport {
  key index: Int,
  visit: Visit,
  scout: Text,
  note: Text,
  standing: Standing,
  breeder: Text?,
  moved_from: PlotNumber?,
  counts: Bool,
  is_contested: Bool,
  may_withdraw: Bool,
  may_move: Bool,
}

// The reports are in the order of their visits.
pub data PlotRecord {
  key number: PlotNumber,
  variety: VarietyName?,  // none for a scout
  status: Status,
  span: Span?,
  loss: Loss?,
  reports: List<ShownReport>,
  revision: Int,
  steps: List<ShownStep>,
  flag: ShownStep?,  // the open one
  version: Version,
}

export query of_plot(user: User, db: State, trial_id: Text, number: PlotNumber) -> PlotRecord {
  spec found = (db.trials.row(trial_id), db.plots.row((trial_id, number)))
  claim succeeds == (found is (some(_), some(_)))
  claim if succeeds and found is (some(its_trial), some(saved)) {
    result.status == saved.status(its_trial.limit)
  }

  // A breeder rules from this record, so it has every report that its revision stands for.
  claim if succeeds and db.plots.row((trial_id, number)) is some(saved) {
    result.revision == saved.revision
      and result.span == span_of(saved.visits())
      and result.reports.size == saved.reports.size
      and every index, report in saved.reports {
        any it in result.reports {
          it.index == index and it.visit == report.visit and it.standing == report.standing
        }
      }
  }

  // The same goes for the steps that its version stands for.
  claim if succeeds and db.plots.row((trial_id, number)) is some(saved) {
    result.version.number == number
      and saved.is_at(result.version)
      and result.steps.size == saved.steps.size
      and (result.flag is not none) == saved.has_open_flag()
      and result.loss == saved.lost_on().map(day => loss_of(saved.visits(), day))
  }

  key = (trial_id, number)
  trial = access.trial(db, user, trial_id)
  plot = access.plot(db, user, key)
  visits = plot.visits()
  reports = List.filled_by(plot.reports.size, index => shown(db, user, trial, plot, index))
  PlotRecord {
    number: key.1,
    variety: access.variety(db, user, key),
    status: plot.status(trial.limit),
    span: span_of(visits),
    loss: plot.evidence().loss(),
    reports: reports.sorted_by(report => report.visit.day),
    revision: plot.revision,
    steps: List.filled_by(plot.steps.size, index => losses.shown(db, user, plot, index)),
    flag: losses.open_flag(db, user, plot),
    version: plot.version(number),
  }
}

pub fn shown(db: State, user: User, trial: Trial, plot: History, index: Int) -> ShownReport {
  report = plot.reports[index]
  ShownReport {
    index,
    visit: report.visit,
    scout: account.name_of(db, report.scout_id),
    note: report.note,
    standing: report.standing,
    breeder: report.breeder_id.map(id => account.name_of(db, id)),
    moved_from: report.moved_from,
    counts: report.counts(),
    is_contested: plot.is_contested(report),
    may_withdraw: not plot.is_lost()
      and access.withdrawal_refusal(user, trial, plot, report) is none,
    may_move: not plot.is_lost()
      and not trial.is_closed
      and access.move_refusal(user, plot, index) is none,
  }
}

// With no date, the visit is today's by the server's clock, so that a page which was left open
// overnight can't backdate it.
export mutation check_in(
  user: User,
  edit db: State,
  now: Now,
  trial_id: Text,
  number: PlotNumber,
  stage: Stage,
  date: time.Date?,
  note: Note,
) {
  spec key = (trial_id, number)
  spec found = ((old db).trials.row(trial_id), (old db).plots.row(key))

  // It's taken on any day of an open trial, whatever the other reports say.
  claim succeeds
    == (found is (some(its_trial), some(was))
      and takes_report(user, its_trial, was, day_meant(date, its_trial, now), now))

  // What's saved is what was sent. Even a breeder's report leaves the others as they were.
  claim if succeeds {
    db.plots.differs_only_at((old db).plots, key)
      and found is (some(its_trial), some(was))
      and db.plots.row(key) is some(new)
      and new.reports.last() is some(added)
      and new.reports == was.reports + [added]
      and added.visit.day == day_meant(date, its_trial, now)
      and added.visit.stage == stage
      and added.note == note
      and added.moved_from is none
  }

  trial = access.trial(db, user, trial_id)
  var plot = access.plot(db, user, (trial_id, number))
  today = trial.today(now)
  visit = Visit { day: date?.day_number() else today, stage }
  check_takes_report(user, trial, number, plot, visit.day, today)
  plot.file(Report { visit, scout_id: user.id, note, filed_at: now })
  db.plots.put((trial_id, number), plot)
}

spec fn day_meant(date: time.Date?, trial: Trial, now: Moment) -> Int {
  if date is some(given) { given.day_number() } else { trial.today(now) }
}

spec fn takes_report(user: User, trial: Trial, plot: History, day: Int, now: Moment) -> Bool {
  not plot.is_lost()
    and plot.reports.count(report => report.scout_id == user.id) < max_reports_each
    and not trial.is_closed
    and trial.first_day <= day <= trial.today(now)
}

// A check-in and a move have the same refusals.
fn check_takes_report(
  user: User,
  trial: Trial,
  number: PlotNumber,
  plot: History,
  day: Day,
  today: Day,
) {
  plot.check_not_lost(number)
  check_day(trial, day, today)
  if plot.filed_by(user.id) >= max_reports_each {
    fail calls.invalid(
      "You've made {max_reports_each} reports on this plot, which is the most that one person can."
    )
  }
}

fn check_day(trial: Trial, day: Day, today: Day) {
  claim succeeds == (not trial.is_closed and trial.first_day <= day <= today)

  if trial.is_closed {
    fail calls.invalid("This trial is closed, so it takes no more reports.")
  }

  if day > today {
    fail calls.invalid("That day hasn't come yet in the field.", field: "date")
  }

  if day < trial.first_day {
    fail calls.invalid(
      "That's before the first day of scouting, {date_of(trial.first_day)}.",
      field: "date",
    )
  }
}

export mutation withdraw(
  user: User,
  edit db: State,
  trial_id: Text,
  number: PlotNumber,
  index: Int,
) {
  spec key = (trial_id, number)
  claim succeeds
    == ((old db).trials.row(trial_id) is some(its_trial)
      and (old db).plots.row(key) is some(was)
      and not was.is_lost()
      and was.reports.get(index) is some(report)
      and access.may_withdraw(user, its_trial, was, report))

  claim if succeeds {
    db.plots.differs_only_at((old db).plots, key)
      and (old db).plots.row(key) is some(was)
      and db.plots.row(key) is some(new)
      and new.strikes_out(was, index, :withdrawn)
  }

  trial = access.trial(db, user, trial_id)
  var plot = access.plot(db, user, (trial_id, number))
  plot.check_not_lost(number)
  if access.withdrawal_refusal(user, trial, plot, plot.report(index)) is some(reason) {
    fail calls.forbidden(reason)
  }

  plot.strike_out(index, :withdrawn)
  db.plots.put((trial_id, number), plot)
}

// Strikes the report out on this plot, and files it on plot `to`.
export mutation move(
  user: User,
  edit db: State,
  now: Now,
  trial_id: Text,
  number: PlotNumber,
  index: Int,
  to: PlotNumber,
) {
  spec first_key = (trial_id, number)
  spec right_key = (trial_id, to)
  spec found = ((old db).plots.row(first_key), (old db).plots.row(right_key))

  // The right plot takes it exactly when it would take that check-in.
  claim succeeds
    == ((old db).trials.row(trial_id) is some(its_trial)
      and found is (some(first_was), some(right_was))
      and to != number
      and not first_was.is_lost()
      and access.may_move(user, first_was, index)
      and takes_report(user, its_trial, right_was, first_was.reports[index].visit.day, now))

  claim if succeeds {
    found is (some(first_was), some(right_was))
      and db.plots.row(first_key) is some(left)
      and left.strikes_out(first_was, index, :moved(to))
      and not left.reports[index].counts()
      and db.plots.row(right_key) is some(reached)
      and reached.reports.last() is some(added)
      and reached.reports == right_was.reports + [added]
      and added.counts()
      and added.moved_from == number
      and added.scout_id == first_was.reports[index].scout_id
      and added.visit == first_was.reports[index].visit
      and added.note == first_was.reports[index].note
  }

  // A refused move changes no plot, and any other changes just those two.
  claim every key: PlotKey {
    (succeeds and (key == first_key or key == right_key))
      or identical(db.plots.row(key), (old db).plots.row(key))
  }

  trial = access.trial(db, user, trial_id)
  var first = access.plot(db, user, (trial_id, number))
  first.check_not_lost(number)
  moved = first.report(index).moved_off(number, now)
  if access.move_refusal(user, first, index) is some(reason) { fail calls.forbidden(reason) }
  if to == number { fail calls.invalid("That report is already on plot {to}.") }

  var right = access.plot(db, user, (trial_id, to))
  check_takes_report(user, trial, to, right, moved.visit.day, trial.today(now))
  first.strike_out(index, :moved(to))
  right.file(moved)
  db.plots.put((trial_id, number), first)
  db.plots.put((trial_id, to), right)
}
