// Who may see and do what. Queries and mutations get their rows from these functions, and don't
// test the user themselves. Everyone who has an account was invited, and may see every trial.
import calls
import server/backend { User }
import ./roles
import ./state { State, Trial }

pub fn is_breeder(user: User) -> Bool { roles.is_breeder(user.role) }

pub fn check_breeder(user: User) {
  if not is_breeder(user) { fail calls.forbidden("That's only for breeders.") }
}

// Every trial with its id, the newest first.
pub fn trials(db: State, _user: User) -> List<(Text, Trial)> {
  db.trials.all().reversed().to_list()
}

pub fn trial(db: State, _user: User, id: Str) -> Trial {
  db.trials.get(id) else fail calls.not_found("There's no such trial.")
}
