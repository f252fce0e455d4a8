// Each account has one role, which is saved as its rank (`user.role`). An export that takes `Staff`
// in place of `User` refuses anyone whose rank is below a coordinator's.

pub type Role = resident | coordinator | admin

// The gap is for roles that are added later, since a saved rank can't change its meaning.
pub table Role.rank(self) -> Int {
  :resident    => 0
  :coordinator => 1
  :admin       => 5
}

// The rules and their claims all use these ranks, and whoever joins is given rank 0.
claim 0 == Role.resident.rank() and 0 < Role.coordinator.rank() < Role.admin.rank()

pub fn with_rank(rank: Int) -> Role {
  Role.all.filter(role => role.rank() <= rank).max_by(role => role.rank()) else :resident
}
