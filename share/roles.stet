// Each account has one role, which is saved as its rank. src/access.stet says what each may do.

pub type Role = member | director | admin

// A saved rank can't change its meaning, so the gap leaves room for another role.
pub table Role.rank(self) -> Int {
  :member   => 0
  :director => 1
  :admin    => 5
}

// Every rule about a role compares ranks, so they all rest on this order.
pub proof fn ranks_are_in_order() {
  claim Role.member.rank() == 0 and 0 < Role.director.rank() < Role.admin.rank()
}

pub fn with_rank(rank: Int) -> Role {
  Role.all.filter(role => role.rank() <= rank).max_by(role => role.rank()) else :member
}

pub fn Role.is_below(self, other: Role) -> Bool { @rank() < other.rank() }
