// These tests break each rule in `State.rules` on purpose. The mutations never do, so nothing else
// would notice if a rule were weakened or removed.
import ../share/cycle

fn pattern(contributor_id: Str, marks: Str) -> Pattern {
  details = Details { name: "Tangos", palo: :tangos, teacher: "Manuela", beats: cycle.of(marks) }
  Pattern { contributor_id, added_at: Moment.epoch(), details }
}

// Returns whether the rules let `user_id` make this edit, starting from a State in which Ann has
// one pattern.
fn is_allowed(user_id: Str, role: Int = 0, make_edit: fn(edit State)) -> Bool {
  var before = State {}
  before.patterns.insert("1", pattern("ann", "X.o."))
  var after = copy before, tx = saved_state.fake_tx(user_id, Moment.epoch(), role)
  make_edit(edit after)
  saved_state.run_rules(before, after, edit tx)
  tx.broken_rule is none  // It's an Error, whose text() is the rule's message, or else its name.
}

test "only staff can set someone else's name" {
  expect is_allowed("ann", current => current.names.put("ann", "Ann"))
  expect not is_allowed("bo", current => current.names.put("ann", "Ann"))
  expect is_allowed("bo", Role.director.rank(), current => current.names.put("ann", "Ann"))
}

test "nobody puts a pattern in someone else's name" {
  expect is_allowed("ann", current => current.patterns.put("2", pattern("ann", "Xo")))
  expect not is_allowed("bo", current => current.patterns.put("2", pattern("ann", "Xo")))
  expect not is_allowed("ann", current => current.patterns.put("1", pattern("bo", "X.o.")))
}

test "only its contributor can change or remove a pattern, whatever anyone's role" {
  expect is_allowed("ann", current => current.patterns.put("1", pattern("ann", "Xo")))
  expect is_allowed("ann", current => current.patterns.remove("1"))

  rank = each(Role.all).rank()
  changed = pattern(each("ann", "bo"), "Xo")
  expect not is_allowed("bo", rank, current => current.patterns.put("1", changed))
  expect not is_allowed("bo", rank, current => current.patterns.remove("1"))
}
