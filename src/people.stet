// What the director and admins do to other people's accounts. Each can change those of a lower
// rank, and admins can also demote or disable each other. Nobody can change their own, so an admin
// is always left.
//
// Nothing here sets a password or an address, since whoever can do that can sign in as anyone, and
// change her patterns. People choose their own passwords, by a link that's mailed to them.
import server/backend { After, Staff, Tx }
import server/members { Member }
import server/password_reset
import ../share/roles { Role }
import ./access
import ./account { UserName }
import ./account_mail
import ./state { database, State }
import ./visible

// If the role went to whoever joined first, a stranger could take over a new server. If no admin
// can sign in, a new ADMIN_EMAIL adds another, who can then disable the old ones.
pub fn add_first_admin() {
  members.add_admin_from_env_with(
    "ADMIN_EMAIL",
    "ADMIN_PASSWORD",
    database,
    Role.admin.rank(),
    (draft, admin) => { draft.state.names.insert(admin.id, "Admin") },
  )
}

pub data Person {
  key id: Text,
  name: Text,
  email: Text,
  role: Role,
  is_invited: Bool,
  is_disabled: Bool,
  may_change: Bool,
}

export query list(staff: Staff) -> List<Person> {
  database.members().list().items.map(member => Person {
    id: member.id,
    name: account.name_of(database.state(), member.id),
    email: member.name,
    role: roles.with_rank(member.role),
    is_invited: member.invited,
    is_disabled: member.disabled,
    may_change: access.may_change_account(staff, member),
  })
}

// Adds a member, and mails them a link. Until they've used it, inviting them again sends a new one.
// Checking the mail settings needs a port, which a transaction can't use. So this returns `After`,
// and Invitation's `save` is the transaction.
export mutation invite(_: Staff, name: UserName, email: Text, role: Role) -> After<Invitation, ()> {
  account_mail.check_can_send()
  After(Invitation { name, email, role })
}

data Invitation { name: UserName, email: Text, role: Role }

Invitation is backend.Change {
  fn save(self, staff: Staff, edit db: State, edit tx: Tx) {
    claim if succeeds { @role == :member or staff.role >= Role.admin.rank() }

    access.check_may_invite(staff, @role)
    visible.check_member_name(@name)
    member = password_reset.invite(edit tx, @email, members.as_staff(staff), database)
    members.set_role(edit tx, member.id, @role.rank(), members.as_staff(staff), database)
    access.check_may_name(db, tx, member.id)
    db.names.put(member.id, @name)
    db.senders.put(member.id, tx.user_id)
  }
}

export mutation withdraw(staff: Staff, edit db: State, edit tx: Tx, id: Text) {
  end_invitations(staff, edit db, edit tx, [id])
}

export mutation set_role(staff: Staff, edit db: State, edit tx: Tx, id: Text, role: Role) {
  claim if succeeds { staff.role >= Role.admin.rank() }
  claim has_same_book(db, old db)

  access.check_may_give_roles(staff)
  before = tx.members.get(id)
  members.set_role(edit tx, id, role.rank(), members.as_staff(staff), database)
  was = before else panic("an unknown id is refused")
  if was.invited { db.senders.put(id, tx.user_id) }
  if role.is_below(roles.with_rank(was.role)) {
    end_lapsed_invitations(staff, edit db, edit tx, was)
  }
}

// For someone who has left. They're signed out and can't sign in, and their patterns stay.
export mutation set_disabled(
  staff: Staff,
  edit db: State,
  edit tx: Tx,
  id: Text,
  is_disabled: Bool,
) {
  claim has_same_book(db, old db)

  if is_disabled {
    before = tx.members.get(id)
    members.disable(edit tx, id, members.as_staff(staff), database)
    was = before else panic("an unknown id is refused")
    if not was.disabled { end_lapsed_invitations(staff, edit db, edit tx, was) }
  } else {
    members.enable(edit tx, id, members.as_staff(staff), database)
  }
}

// For when someone has just been disabled or demoted. `was` is her account before that. If she
// could have sent invitations, those with no known sender may be hers, so they end too.
fn end_lapsed_invitations(staff: Staff, edit db: State, edit tx: Tx, was: Member) {
  if not access.could_have_invited(was) { return }

  lapsed = tx.members.list().items.filter(member => {
    if not member.invited { return false }
    sender_id = db.senders.get(member.id) else return true
    not access.could_invite(tx.members.get(sender_id), member.role)
  })

  end_invitations(staff, edit db, edit tx, lapsed.map(member => member.id))
}

// Removes people who haven't accepted, which ends their links and frees their addresses.
fn end_invitations(staff: Staff, edit db: State, edit tx: Tx, ids: [Text]) {
  claim has_same_book(db, old db)
  claim every id: Text {
    if tx.members.get(id)?.invited == false { db.names.row(id) == (old db).names.row(id) }
  }

  for id in ids {
    members.withdraw_invitation(edit tx, id, members.as_staff(staff), database)
  }

  for id in ids {
    access.check_may_name(db, tx, id)
    db.names.remove(id)
    db.senders.remove(id)
  }
}

// No pattern or decision differs.
spec fn has_same_book(one: State, other: State) -> Bool {
  identical(one.patterns, other.patterns) and identical(one.placings, other.placings)
}
