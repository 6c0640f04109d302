// Flagging a plot as lost, and what a breeder does about it.
import calls { Seen }
import server/backend { Now, User }
import ../share/days { Day }
import ../share/field { PlotNumber }
import ./access
import ./account
import ./history { Action, History, Stamp }
import ./state { PlotKey, State }

pub type Reason = history.Reason
pub type Version = history.Version

pub type StepKind = flagged | dismissed

pub data ShownStep { key index: Int, kind: StepKind, by: Text, day: Day, reason: Text? = none }

pub fn shown(db: State, plot: History, index: Int) -> ShownStep {
  step = plot.steps[index]
  (by, day) = (account.name_of(db, step.stamp.user_id), step.stamp.day)
  match step.action {
    :flagged(reason) => ShownStep { index, kind: :flagged, by, day, reason }
    :dismissed => ShownStep { index, kind: :dismissed, by, day }
  }
}

pub fn open_flag(db: State, plot: History) -> ShownStep? {
  if plot.has_open_flag() { shown(db, plot, plot.steps.size - 1) } else { none }
}

export mutation flag(
  user: User,
  edit db: State,
  now: Now,
  trial_id: Text,
  number: PlotNumber,
  reason: Reason,
) {
  spec key = (trial_id, number)
  claim succeeds
    == ((old db).trials.row(trial_id)?.is_closed == false
      and (old db).plots.row(key) is some(was)
      and not was.has_open_flag())
  claim if succeeds { only_adds_step(old db, db, key, :flagged(reason), user, now) }

  trial = access.trial(db, user, trial_id)
  var plot = access.plot(db, user, (trial_id, number))
  if trial.is_closed {
    fail calls.invalid("This trial is closed, so it takes no more flags.")
  }

  plot.flag(number, reason, trial.stamp(user.id, now))
  db.plots.put((trial_id, number), plot)
}

export mutation dismiss(user: User, edit db: State, now: Now, trial_id: Text, seen: Seen<Version>) {
  spec key = (trial_id, seen.value.number)
  claim succeeds
    == (may_decide(old db, user, trial_id, seen.value)
      and (old db).plots.row(key)?.has_open_flag() == true)
  claim if succeeds { only_adds_step(old db, db, key, :dismissed, user, now) }

  trial = access.trial_to_manage(db, user, trial_id)
  var plot = access.plot(db, user, (trial_id, seen.value.number))
  plot.dismiss_flag(seen, trial.stamp(user.id, now))
  db.plots.put((trial_id, seen.value.number), plot)
}

// It makes no difference whether the trial is closed.
spec fn may_decide(db: State, user: User, trial_id: Str, seen: Version) -> Bool {
  access.is_breeder(user)
    and db.trials.row(trial_id) is not none
    and db.plots.row((trial_id, seen.number)) is some(plot)
    and plot.is_at(seen)
}

spec fn only_adds_step(
  before: State,
  after: State,
  key: PlotKey,
  action: Action,
  user: User,
  now: Moment,
) -> Bool {
  after.plots.differs_only_at(before.plots, key)
    and before.trials.row(key.0) is some(trial)
    and before.plots.row(key) is some(was)
    and after.plots.row(key) is some(new)
    and new.adds_step_to(was, action, Stamp { user_id: user.id, day: trial.today(now), at: now })
}
