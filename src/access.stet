// Who may see and do what. Queries and mutations get their rows from these functions, and don't
// test the user themselves. Everyone who has an account was invited, and may see every trial.
import calls
import server/backend { User }
import server/private_rows
import ../share/flowering { span_of }
import ../share/reporting { Report }
import ../share/variety_names { VarietyName }
import ./history { Action, History, Reason }
import ./roles
import ./state { PlotKey, State, Trial }

pub fn is_breeder(user: User) -> Bool { roles.is_breeder(user.role) }

pub fn check_breeder(user: User) {
  if not is_breeder(user) { fail calls.forbidden("That's only for breeders.") }
}

// Every trial with its id, the newest first.
pub fn trials(db: State, _user: User) -> List<(Text, Trial)> {
  db.trials.all().reversed().to_list()
}

pub fn trial(db: State, _user: User, id: Str) -> Trial {
  db.trials.get(id) else fail calls.not_found("There's no such trial.")
}

pub fn trial_to_manage(db: State, user: User, id: Str) -> Trial {
  check_breeder(user)
  trial(db, user, id)
}

// A trial's plots, in the order of their numbers.
pub fn plots(db: State, _user: User, trial_id: Str) -> List<(PlotKey, History)> {
  claim every (key, plot) in result { key.0 == trial_id and db.plots.row(key) == plot }
  claim every key: PlotKey {
    if key.0 == trial_id and db.plots.row(key) is some(plot) { result.has((key, plot)) }
  }

  claim every later in 1..result.size { result[later - 1].0.1 < result[later].0.1 }

  db.plots.all().under(trial_id).to_list()
}

// Scouts score blind, so they always get none.
pub fn variety(db: State, user: User, key: PlotKey) -> VarietyName? {
  claim if user.role == roles.Role.scout.rank() { result is none }

  if not is_breeder(user) { return none }
  stored = try db.varieties.get(key)
  stored.read(private_rows.read_as(stored.owner))
}

// The reason may name a variety, so scouts always get none here too.
pub fn write_off_reason(user: User, action: Action) -> Reason? {
  claim if user.role == roles.Role.scout.rank() { result is none }

  if not is_breeder(user) { return none }
  :written_off(_, stored) = action else return none
  stored.read(private_rows.read_as(stored.owner))
}

pub fn plot(db: State, _user: User, key: PlotKey) -> History {
  db.plots.get(key) else fail calls.not_found("This trial has no plot {key.1}.")
}

// Returns why the user may not withdraw this report, or none if they may. Queries ask this too, so
// the page offers only what the server would allow.
pub fn withdrawal_refusal(user: User, trial: Trial, history: History, report: Report) -> Text? {
  claim (result is none) == may_withdraw(user, trial, history, report)

  if report.scout_id != user.id { return "You can only withdraw your own reports." }
  if standing_refusal(report) is some(reason) { return reason }
  if history.is_contested(report) {
    return "That report is in dispute, so it stays until a breeder chooses."
  }

  if trial.is_closed { return "This trial is closed." }
  none
}

pub spec fn may_withdraw(user: User, trial: Trial, history: History, report: Report) -> Bool {
  report.scout_id == user.id
    and report.standing == :filed
    and not trial.is_closed
    and every visit in history.visits() { not visit.contradicts(report.visit) }
}

// The same for moving a report off this plot. The right plot has its own refusals.
pub fn move_refusal(user: User, history: History, index: Int) -> Text? {
  claim (result is none) == may_move(user, history, index)

  report = history.reports[index]
  if report.scout_id != user.id { return "You can only move your own reports." }
  if standing_refusal(report) is some(reason) { return reason }
  if history.has_dispute_resting_on(index) {
    return "Moving that report would end a dispute, so it stays until a breeder chooses."
  }

  none
}

pub spec fn may_move(user: User, history: History, index: Int) -> Bool {
  history.reports.get(index) is some(report)
    and report.scout_id == user.id
    and report.standing == :filed
    and (span_of(history.visits()) is not none or history.has_dispute_without(index))
}

fn standing_refusal(report: Report) -> Text? {
  match report.standing {
    :filed => none
    :withdrawn => "You've already withdrawn that report."
    :moved(to) => "You've already moved that report to plot {to}."
    :upheld | :set_aside => "A breeder has ruled on that report, so it stays."
  }
}

pub fn plot_to_manage(db: State, user: User, key: PlotKey) -> History {
  check_breeder(user)
  plot(db, user, key)
}

pub fn variety_to_manage(db: State, user: User, key: PlotKey) -> VarietyName {
  _ = plot_to_manage(db, user, key)
  variety(db, user, key) else panic("every plot has a variety")
}
