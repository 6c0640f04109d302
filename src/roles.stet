// Each account has one role, which is saved as its rank (`user.role`). An export that takes `Staff`
// in place of `User` refuses anyone whose rank is below a breeder's.
import calls

pub type Role = scout | breeder | admin

// The gap is for roles that are added later, since a saved rank can't change its meaning.
pub table Role.rank(self) -> Int {
  :scout   => 0
  :breeder => 1
  :admin   => 5
}

pub fn with_rank(rank: Int) -> Role {
  Role.all.filter(role => role.rank() <= rank).max_by(role => role.rank()) else :scout
}

// An admin is a breeder too.
pub fn is_breeder(rank: Int) -> Bool {
  // The rules and the code both call this, so their proofs wouldn't notice a mistake in it.
  claim every role: Role { rank != role.rank() or result == (role != :scout) }

  rank >= Role.breeder.rank()
}

pub fn check_admin(rank: Int) {
  if rank < Role.admin.rank() { fail calls.forbidden("Only an admin can give out roles.") }
}
