// Each account has one role, which is saved as its rank (`user.role`). An export that takes `Staff`
// in place of `User` refuses anyone whose rank is below a chair's.
import calls

// Everyone who joins is a newcomer until a chair lets them in.
pub type Role = newcomer | member | chair | admin

// The gap is for roles that are added later, since a saved rank can't change its meaning.
pub table Role.rank(self) -> Int {
  :newcomer => 0
  :member   => 1
  :chair    => 2
  :admin    => 5
}

// The claims on who may do what all go by these ranks. A new account's is 0.
claim 0 == Role.newcomer.rank() < Role.member.rank() < Role.chair.rank() < Role.admin.rank()

pub fn with_rank(rank: Int) -> Role {
  Role.all.filter(role => role.rank() <= rank).max_by(role => role.rank()) else :newcomer
}

pub fn check_at_least(rank: Int, least: Role) {
  if rank < least.rank() { fail calls.forbidden("You aren't allowed to do that.") }
}
