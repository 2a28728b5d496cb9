// Each account has one role, which is saved as its rank (`user.role`). An export that takes `Staff`
// in place of `User` is only for managers.

pub table Role | label: Str | rank: Int {
  owner        | "Owner"    | 0
  manager      | "Manager"  | 5
}

pub fn with_rank(rank: Int) -> Role {
  if rank >= Role.manager.rank { :manager } else { :owner }
}
