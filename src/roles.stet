// Each account has one role, which is saved as its rank (`user.role`). An export that takes `Staff`
// in place of `User` is for the office, and refuses anyone whose rank is below the biologist's.
import calls

pub type Role = field_staff | biologist | admin

// Accounts are saved with these numbers, so they can't change.
pub table Role.rank(self) -> Int {
  :field_staff => 0
  :biologist   => 1
  :admin       => 5
}

pub fn with_rank(rank: Int) -> Role {
  Role.all.filter(role => role.rank() <= rank).max_by(role => role.rank()) else :field_staff
}

pub fn check_at_least(rank: Int, least: Role) {
  if rank < least.rank() { fail calls.forbidden("You aren't allowed to do that.") }
}
