// Each account has one role, which is saved as its rank (`user.role`). An export that takes `Staff`
// in place of `User` refuses anyone whose rank is below a supervisor's.
import calls

pub type Role = adjuster | supervisor | admin

// Accounts are saved with these ranks, so none can change its meaning.
pub table Role.rank(self) -> Int {
  :adjuster   => 0
  :supervisor => 1
  :admin      => 5
}

pub fn with_rank(rank: Int) -> Role {
  Role.all.filter(role => role.rank() <= rank).max_by(role => role.rank()) else :adjuster
}

pub fn check_at_least(rank: Int, least: Role) {
  if rank < least.rank() { fail calls.forbidden("You aren't allowed to do that.") }
}

// An admin is a supervisor too.
pub fn is_supervisor(rank: Int) -> Bool { rank >= Role.supervisor.rank() }
