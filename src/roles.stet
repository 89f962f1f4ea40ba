// Each account has one role, which is saved as its rank (`user.role`). The actuary is the only
// staff, so an export that takes `Staff` in place of `User` refuses agents.

// The gap is for roles that are added later, since a saved rank can't change its meaning.
pub table Role | rank: Int | label: Str {
  agent        | 0         | "Agent"
  actuary      | 5         | "Actuary"
}

pub fn with_rank(rank: Int) -> Role {
  if rank >= Role.actuary.rank { :actuary } else { :agent }
}
