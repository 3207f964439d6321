// Each account has one role, which is saved as its rank (`user.role`). An export that takes `Staff`
// in place of `User` refuses anyone whose rank is below a host's.
import calls
import fields

pub type Role = member | host | admin

pub Role is fields.Fields

// The gap is for roles that you add later, since a saved rank can't change its meaning.
pub table Role.rank(self) -> Int {
  :member => 0
  :host   => 1
  :admin  => 5
}

pub fn with_rank(rank: Int) -> Role {
  Role.all.filter(role => role.rank() <= rank).max_by(role => role.rank()) else :member
}

pub fn is_host(rank: Int) -> Bool {
  // The rules and `Staff` both go by the host's rank, so only this would notice if that fell to 0,
  // which is the rank of anyone who joins.
  claim result == (rank > 0)

  rank >= Role.host.rank()
}

pub fn check_at_least(rank: Int, least: Role) {
  if rank < least.rank() { fail calls.forbidden("You aren't allowed to do that.") }
}
