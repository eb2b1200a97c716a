// Each account has one role, which is saved as its rank (`user.role`). An export that takes `Staff`
// in place of `User` refuses anyone who ranks below a planner.
import server/members { Member }

pub type Role = grower | planner | admin

// The gap is for roles that are added later, since a saved rank can't change its meaning.
pub table Role.rank(self) -> Int {
  :grower  => 0
  :planner => 1
  :admin   => 5
}

pub fn with_rank(rank: Int) -> Role {
  Role.all.filter(role => role.rank() <= rank).max_by(role => role.rank()) else :grower
}

// Whether someone of this rank may invite or disable someone of the other.
pub fn may_manage(rank: Int, other_rank: Int) -> Bool {
  rank >= Role.admin.rank() or (rank >= Role.planner.rank() and other_rank < Role.planner.rank())
}

pub fn could_invite(sender: Member?, invited_rank: Int) -> Bool {
  sender is some(it) and not it.disabled and may_manage(it.role, invited_rank)
}
