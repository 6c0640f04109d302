// Who may see and do what. Queries and mutations get their rows from these functions, and don't
// test the user themselves. Everyone who has an account was invited, and may see every trial.
import calls
import server/backend { User }
import server/private_rows
import ../share/field { VarietyName }
import ./history { History }
import ./roles
import ./state { PlotKey, State, Trial }

pub fn is_breeder(user: User) -> Bool { roles.is_breeder(user.role) }

pub fn check_breeder(user: User) {
  if not is_breeder(user) { fail calls.forbidden("That's only for breeders.") }
}

// Every trial with its id, the newest first.
pub fn trials(db: State, _user: User) -> List<(Text, Trial)> {
  db.trials.all().reversed().to_list()
}

pub fn trial(db: State, _user: User, id: Str) -> Trial {
  db.trials.get(id) else fail calls.not_found("There's no such trial.")
}

pub fn trial_to_manage(db: State, user: User, id: Str) -> Trial {
  check_breeder(user)
  trial(db, user, id)
}

// A trial's plots, in the order of their numbers.
pub fn plots(db: State, _user: User, trial_id: Str) -> List<(PlotKey, History)> {
  db.plots.all().under(trial_id).to_list()
}

// Scouts score blind, so they always get none.
pub fn variety(db: State, user: User, key: PlotKey) -> VarietyName? {
  claim if user.role == roles.Role.scout.rank() { result is none }

  if not is_breeder(user) { return none }
  stored = try db.varieties.get(key)
  stored.read(private_rows.read_as(stored.owner))
}
