// Each account has one role, which is saved as its rank (`user.role`). A higher rank doesn't
// include a lower one: access.stet says what each role may do.
pub type Role = customer | writer | engineer | admin

// The gap is for roles that are added later, since a saved rank can't change its meaning.
pub table Role.rank(self) -> Int {
  :customer => 0
  :writer   => 1
  :engineer => 2
  :admin    => 5
}

pub table with_rank(rank: Int) -> Role {
  1    => :writer
  2    => :engineer
  5    => :admin
  else => :customer
}

claim every role: Role { with_rank(role.rank()) == role }

// An export that takes `Staff` lets in an admin's rank and any above it, so there's none above.
claim every role: Role { role is :admin or role.rank() < Role.admin.rank() }
