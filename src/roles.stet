// Each account has one role, which is saved as its rank (`user.role`). A higher rank doesn't
// include a lower one: access.stet says what each role may do.

pub type Role = foreman | crew_chief | manager

// The gap is for roles that are added later, since a saved rank can't change its meaning.
pub table Role.rank(self) -> Int {
  :foreman    => 0
  :crew_chief => 1
  :manager    => 5
}

pub table with_rank(rank: Int) -> Role {
  5    => :manager
  1    => :crew_chief
  else => :foreman
}

claim every role: Role { with_rank(role.rank()) == role }
