// These tests break each rule in `State.rules` on purpose. The mutations never do, so nothing else
// would notice if a rule were weakened or removed.
import system
import ../share/cycle

fn pattern(contributor_id: Str, marks: Str) -> Pattern {
  details = Details { name: "Tangos", palo: :tangos, teacher: "Manuela", beats: cycle.of(marks) }
  Pattern { contributor_id, added_at: Moment.epoch(), details }
}

fn placed_in(marks: Str, family_id: Str = "f") -> Placing {
  Placing { family: Family { id: family_id, cycle: cycle.of(marks) } }
}

const director = Role.director.rank()

// Returns whether the rules let `user_id` make this edit, starting from a State in which Ann has
// two patterns that match and a third that doesn't, and the director has placed the first.
fn is_allowed(user_id: Str, role: Int = 0, make_edit: fn(edit State)) -> Bool {
  var before = State {}
  before.names.insert("ann", "Ann")
  before.patterns.insert("1", pattern("ann", "X.o."))
  before.patterns.insert("3", pattern("ann", "o.X."))
  before.patterns.insert("4", pattern("ann", "XXo"))
  before.placings.insert("1", placed_in("X.o."))
  var after = copy before, tx = saved_state.fake_tx(user_id, Moment.epoch(), role)
  make_edit(edit after)
  saved_state.run_rules(before, after, edit tx)
  tx.broken_rule is none  // It's an Error, whose text() is the rule's message, or else its name.
}

test "only a contributor can set or remove her name, whatever anyone's role" {
  expect is_allowed("ann", current => current.names.put("ann", "Anita"))

  rank = each(Role.all).rank()
  expect not is_allowed("bo", rank, current => current.names.put("ann", "Anita"))
  expect not is_allowed("bo", rank, current => current.names.remove("ann"))
}

test "only staff can name someone who hasn't joined" {
  role = each(Role.all)
  expect is_allowed("bo", role.rank(), current => current.names.put("cy", "Cy"))
    == (role != :member)
}

test "staff can't name a member who has joined, even before she has written anything down"
    with Fs, Disk, FileInfo, FileControl = system.FakeDisk() {
  has_joined = each(true, false)
  with saved_state.Store = database.open(store_options) {
    var after = State {}, tx = saved_state.fake_tx("pilar", Moment.epoch(), Role.admin.rank())
    var password = members.no_password()
    if has_joined { password = members.hash_password("a-password", database) }
    cy = members.add_account(edit tx, "cy@example.com", password, database)
    after.names.put(cy.id, "Cy")
    saved_state.run_rules(State {}, after, edit tx)
    expect (tx.broken_rule is not none) == has_joined
  }
}

test "only an admin makes someone a director or an admin"
    with Fs, Disk, FileInfo, FileControl = system.FakeDisk() {
  (giver, given) = (each(Role.all), each(Role.all))
  with saved_state.Store = database.open(store_options) {
    var tx = saved_state.fake_tx("pilar", Moment.epoch(), giver.rank())
    password = members.hash_password("a-password", database)
    cy = members.add_account(edit tx, "cy@example.com", password, database)
    members.set_role(edit tx, cy.id, given.rank(), members.allowed_by_app(), database)
    saved_state.run_rules(State {}, State {}, edit tx)
    expect (tx.broken_rule is none) == (giver == :admin or given == :member)
  }
}

// Returns the rule that's broken if Pilar invites Cy, and the change then goes on like this.
fn rule_against_inviting(
  sender: Role,
  given: Role,
  go_on: fn(edit State, edit saved_state.Tx),
) -> Text? {
  with saved_state.Store = database.open(store_options) {
    var after = State {}, tx = saved_state.fake_tx("", Moment.epoch(), Role.admin.rank())
    password = members.hash_password("a-password", database)
    pilar = members.add_account(edit tx, "pilar@example.com", password, database)
    cy = members.add_account(edit tx, "cy@example.com", members.no_password(), database)
    members.set_role(edit tx, pilar.id, sender.rank(), members.allowed_by_app(), database)
    members.set_role(edit tx, cy.id, given.rank(), members.allowed_by_app(), database)
    saved_state.act_as(edit tx, pilar.id)
    after.senders.put(cy.id, pilar.id)
    go_on(edit after, edit tx)
    saved_state.run_rules(State {}, after, edit tx)
    tx.broken_rule.map(rule => "{rule.text()}")
  }
}

test "an invitation lasts only while its sender could send it"
    with Fs, Disk, FileInfo, FileControl = system.FakeDisk() {
  (sender, given, is_disabled) = (each(Role.all), each(Role.all), each(false, true))
  broken = rule_against_inviting(sender, given, (_, tx) => {
    if is_disabled {
      members.disable(edit tx, copy tx.user_id, members.allowed_by_app(), database)
    }
  })

  if not is_disabled and (sender == :admin or (sender, given) == (:director, :member)) {
    expect broken is none
  } else {
    expect broken == "an invitation lasts only while its sender could send it"
  }
}

test "whoever sets an invitation's role is its sender"
    with Fs, Disk, FileInfo, FileControl = system.FakeDisk() {
  expect rule_against_inviting(:admin, :member, (current, _) => current.senders.clear())
    == "whoever sets an invitation's role is its sender"
}

test "no name is saved that doesn't show" {
  (name, shows) = each((Text("\u{ad}"), false), (Text("A\u{ad}"), true))
  expect is_allowed("ann", current => current.names.put("ann", name)) == shows

  var changed = pattern("ann", "Xo")
  if each(true, false) { changed.details.name = name } else { changed.details.teacher = name }
  id = each("2", "3")
  expect is_allowed("ann", current => current.patterns.put(id, changed)) == shows
}

test "nobody puts a pattern in someone else's name" {
  expect is_allowed("ann", current => current.patterns.put("2", pattern("ann", "Xo")))
  expect not is_allowed("bo", current => current.patterns.put("2", pattern("ann", "Xo")))
  expect not is_allowed("ann", current => current.patterns.put("1", pattern("bo", "X.o.")))
}

test "only its contributor can change or remove a pattern, whatever anyone's role" {
  expect is_allowed("ann", current => current.patterns.put("3", pattern("ann", "Xo")))
  expect is_allowed("ann", current => current.patterns.remove("3"))

  rank = each(Role.all).rank()
  changed = pattern(each("ann", "bo"), "Xo")
  expect not is_allowed("bo", rank, current => current.patterns.put("3", changed))
  expect not is_allowed("bo", rank, current => current.patterns.remove("3"))
}

test "only the director links patterns or keeps them apart" {
  expect is_allowed("pilar", director, current => current.placings.put("3", placed_in("X.o.")))
  expect is_allowed("pilar", director, current => current.placings.remove("1"))
  expect not is_allowed("ann", current => current.placings.put("3", placed_in("X.o.")))
  expect not is_allowed("ann", current => current.placings.remove("1"))
}

test "a decision changes nobody's pattern, not even the director's own" {
  expect not is_allowed("ann", director, current => {
    current.placings.put("3", placed_in("X.o."))
    current.patterns.put("3", pattern("ann", "X.o."))
  })
}

test "a pattern only joins a family that it matches" {
  misfit = placed_in(each("X.X.", "X.o.X.o."))
  expect not is_allowed("pilar", director, current => current.placings.put("3", misfit))
  expect not is_allowed("pilar", director, current => current.placings.put("2", placed_in("X.o.")))
}

test "two cycles can't share a family, though each pattern matches its own copy of it" {
  expect not is_allowed("pilar", director, current => current.placings.put("4", placed_in("XXo")))
  expect is_allowed("pilar", director, current => current.placings.put("4", placed_in("XXo", "g")))

  // Nor can both join a new family in one change.
  expect not is_allowed("pilar", director, current => {
    current.placings.put("3", placed_in("X.o.", "g"))
    current.placings.put("4", placed_in("XXo", "g"))
  })
}

test "a pattern leaves a family when it no longer matches, and only then" {
  expect is_allowed("ann", current => current.patterns.put("1", pattern("ann", ".X.o")))
  expect not is_allowed("ann", current => current.patterns.put("1", pattern("ann", "X.X.")))
  expect not is_allowed("ann", current => current.patterns.remove("1"))

  (marks, may_leave) = each(("X.X.", true), (".X.o", false))
  expect may_leave == is_allowed("ann", current => {
    current.patterns.put("1", pattern("ann", marks))
    current.placings.remove("1")
  })
}
