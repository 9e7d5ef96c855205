// Each account has one role, which is saved as its rank (`user.role`). An export that takes `Staff`
// in place of `User` refuses anyone whose rank is below the musical director's.
import calls
import server/members { Member }

pub type Role = member | director | admin

// The gap is for roles that you add later, since a saved rank can't change its meaning.
pub table Role.rank(self) -> Int {
  :member   => 0
  :director => 1
  :admin    => 5
}

// Every rule about a role compares ranks, so they all rest on this order.
pub proof fn ranks_are_in_order() {
  claim Role.member.rank() == 0 and 0 < Role.director.rank() < Role.admin.rank()
}

pub fn with_rank(rank: Int) -> Role {
  Role.all.filter(role => role.rank() <= rank).max_by(role => role.rank()) else :member
}

pub fn check_at_least(rank: Int, least: Role) {
  if rank < least.rank() { fail calls.forbidden("You aren't allowed to do that.") }
}

// Whether this account, as it is now, could invite someone at that rank.
pub fn could_invite(sender: Member?, rank: Int) -> Bool {
  // The rule and the code both call this, so only these claims would notice a mistake in it.
  claim if result { sender?.disabled == false }
  claim if sender is some(staff) and not staff.disabled {
    result
      == (staff.role >= Role.admin.rank() or (staff.role >= Role.director.rank() and rank == 0))
  }

  least: Role = if rank == Role.member.rank() { :director } else { :admin }
  sender is some(account) and not account.disabled and account.role >= least.rank()
}
