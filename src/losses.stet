// Flagging a plot as lost, and what a breeder does about it.
import calls { Seen }
import time
import server/backend { Now, User }
import server/private_rows { Private }
import ../share/days { date_of, Day }
import ../share/field { PlotNumber }
import ./access
import ./account
import ./history { Action, History, Stamp }
import ./plots { ListedPlot }
import ./state { PlotKey, State }

pub type Reason = history.Reason
pub type Version = history.Version

pub type StepKind = flagged | dismissed | written_off(lost_on: Day) | restored

// A write-off's `reason` is none for a scout.
pub data ShownStep { key index: Int, kind: StepKind, by: Text, day: Day, reason: Text? = none }

pub fn shown(db: State, user: User, plot: History, index: Int) -> ShownStep {
  claim if not access.is_breeder(user) and plot.steps[index].action is not :flagged(_) {
    result.reason is none
  }

  step = plot.steps[index]
  (by, day) = (account.name_of(db, step.stamp.user_id), step.stamp.day)
  match step.action {
    :flagged(reason) => ShownStep { index, kind: :flagged, by, day, reason }
    :dismissed => ShownStep { index, kind: :dismissed, by, day }
    :written_off(lost_on, _) => ShownStep {
      index,
      kind: :written_off(lost_on),
      by,
      day,
      reason: access.write_off_reason(user, step.action),
    }
    :restored => ShownStep { index, kind: :restored, by, day }
  }
}

pub fn open_flag(db: State, user: User, plot: History) -> ShownStep? {
  if plot.has_open_flag() { shown(db, user, plot, plot.steps.size - 1) } else { none }
}

// `step` is the plot's open flag, or its write-off.
pub data ListedLoss { plot: ListedPlot, step: ShownStep }

export query list(user: User, db: State, trial_id: Text) -> List<ListedLoss> {
  claim succeeds == (access.is_breeder(user) and db.trials.row(trial_id) is not none)
  claim if succeeds {
    wanted =
      access.plots(db, user, trial_id).filter(((_, plot)) => plot.has_open_flag() or plot.is_lost())
    result.size == wanted.size
      and every i, (key, plot) in wanted { result[i].plot.version == plot.version(key.1) }
  }

  trial = access.trial_to_manage(db, user, trial_id)
  access.plots(db, user, trial_id)
    .filter(((_, plot)) => plot.has_open_flag() or plot.is_lost())
    .map(((key, plot)) => ListedLoss {
      plot: plots.shown(db, user, trial, key, plot),
      step: shown(db, user, plot, plot.steps.size - 1),
    })
}

export mutation flag(
  user: User,
  edit db: State,
  now: Now,
  trial_id: Text,
  number: PlotNumber,
  reason: Reason,
) {
  spec key = (trial_id, number)
  claim succeeds
    == ((old db).trials.row(trial_id)?.is_closed == false
      and (old db).plots.row(key) is some(was)
      and not was.has_open_flag()
      and not was.is_lost())
  claim if succeeds { only_adds_step(old db, db, key, :flagged(reason), user, now) }

  trial = access.trial(db, user, trial_id)
  var plot = access.plot(db, user, (trial_id, number))
  plot.check_not_lost(number)
  if trial.is_closed {
    fail calls.invalid("This trial is closed, so it takes no more flags.")
  }

  plot.flag(number, reason, trial.stamp(user.id, now))
  db.plots.put((trial_id, number), plot)
}

export mutation dismiss(user: User, edit db: State, now: Now, trial_id: Text, seen: Seen<Version>) {
  spec key = (trial_id, seen.value.number)
  claim succeeds
    == (may_decide(old db, user, trial_id, seen.value)
      and (old db).plots.row(key)?.has_open_flag() == true)
  claim if succeeds { only_adds_step(old db, db, key, :dismissed, user, now) }

  trial = access.trial_to_manage(db, user, trial_id)
  var plot = access.plot(db, user, (trial_id, seen.value.number))
  plot.dismiss_flag(seen, trial.stamp(user.id, now))
  db.plots.put((trial_id, seen.value.number), plot)
}

// Writes off all of these plots, or none of them.
export mutation write_off(
  user: User,
  edit db: State,
  now: Now,
  trial_id: Text,
  seen: Seen<List<Version>>,
  lost_on: time.Date,
  reason: Reason,
) {
  spec read = seen.value
  claim succeeds
    == (access.is_breeder(user)
      and (old db).trials.row(trial_id) is some(its_trial)
      and lost_on.day_number() <= its_trial.today(now)
      and (its_trial.today(now) < its_trial.first_day
        or its_trial.first_day <= lost_on.day_number())
      and not read.is_empty()
      and may_all_be_written_off(old db, trial_id, read))

  claim if succeeds and (old db).trials.row(trial_id) is some(its_trial) {
    action = Action.written_off(lost_on.day_number(), Private(trial_id, reason))
    adds_step_to_just(old db, db, trial_id, read, action, its_trial.stamp(user.id, now))
  }

  trial = access.trial_to_manage(db, user, trial_id)
  (day, stamp) = (lost_on.day_number(), trial.stamp(user.id, now))
  if seen.value.is_empty() { fail calls.invalid("Choose at least one plot.") }
  if day > stamp.day {
    fail calls.invalid("That day hasn't come yet in the field.", field: "lost_on")
  }

  // A mistyped month or year would leave the plot with no visit alive, and could free a verdict.
  if day < trial.first_day <= stamp.day {
    fail calls.invalid(
      "That's before the first day of scouting, {date_of(trial.first_day)}.",
      field: "lost_on",
    )
  }

  stored = Private(trial_id, reason)
  for index, version in seen.value {
    invariant may_all_be_written_off(old db, trial_id, read[..index])
    invariant adds_step_to_just(
      old db,
      db,
      trial_id,
      read[..index],
      :written_off(day, stored),
      stamp,
    )

    key = (trial_id, version.number)
    var plot = access.plot(db, user, key)
    plot.write_off(seen, index, day, stored, stamp)
    db.plots.put(key, plot)
  }
}

export mutation restore(user: User, edit db: State, now: Now, trial_id: Text, seen: Seen<Version>) {
  spec key = (trial_id, seen.value.number)
  claim succeeds
    == (may_decide(old db, user, trial_id, seen.value)
      and (old db).plots.row(key)?.is_lost() == true)
  claim if succeeds { only_adds_step(old db, db, key, :restored, user, now) }

  trial = access.trial_to_manage(db, user, trial_id)
  var plot = access.plot(db, user, (trial_id, seen.value.number))
  plot.restore(seen, trial.stamp(user.id, now))
  db.plots.put((trial_id, seen.value.number), plot)
}

// It makes no difference whether the trial is closed.
spec fn may_decide(db: State, user: User, trial_id: Str, seen: Version) -> Bool {
  access.is_breeder(user)
    and db.trials.row(trial_id) is not none
    and db.plots.row((trial_id, seen.number)) is some(plot)
    and plot.is_at(seen)
}

spec fn only_adds_step(
  before: State,
  after: State,
  key: PlotKey,
  action: Action,
  user: User,
  now: Moment,
) -> Bool {
  after.plots.differs_only_at(before.plots, key)
    and before.trials.row(key.0) is some(trial)
    and before.plots.row(key) is some(was)
    and after.plots.row(key) is some(new)
    and new.adds_step_to(was, action, Stamp { user_id: user.id, day: trial.today(now), at: now })
}

// No plot is listed twice.
spec fn may_all_be_written_off(db: State, trial_id: Str, read: [Version]) -> Bool {
  every i, version in read {
    db.plots.row((trial_id, version.number)) is some(plot)
      and plot.may_be_written_off(version)
      and every earlier in 0..i { read[earlier].number != version.number }
  }
}

spec fn adds_step_to_just(
  before: State,
  after: State,
  trial_id: Str,
  read: [Version],
  action: Action,
  stamp: Stamp,
) -> Bool {
  every key: PlotKey {
    if key.0 == trial_id and (any version in read { version.number == key.1 }) {
      before.plots.row(key) is some(was)
        and after.plots.row(key) is some(new)
        and new.adds_step_to(was, action, stamp)
    } else {
      identical(after.plots.row(key), before.plots.row(key))
    }
  }
}
