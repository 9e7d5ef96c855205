import ./cycle { Clap }
import ./details { Details }

fn entry(id: Str, marks: Str, family_id: Text? = none) -> Entry {
  details = Details { name: "Palmas", palo: :other, teacher: "Manuela", beats: cycle.of(marks) }
  Entry { id, details, contributor: "Lola", added_at: Moment.epoch(), is_mine: false, family_id }
}

fn ids(entries: [Entry]) -> Text { entries.map(it => it.id).join("") }

// "ab|c?d" has a and b linked, c kept apart from them, and d waiting.
fn outline(found: Cycle) -> Text {
  "{found.families.map(family => ids(family.entries)).join("|")}?{ids(found.waiting)}"
}

expect all([]).is_empty()

test "until the director decides, later matches wait beside the oldest" {
  book = [entry("a", "Xo."), entry("b", "X.o"), entry("c", ".Xo"), entry("d", "Xo.")]
  expect all(book).map(outline) == ["a?cd", "b?"]
  expect find(book, cycle.of("o.X")).map(outline) == "a?cd"
  expect find(book, cycle.of("XXo")) is none
}

test "entries are linked within a family, and kept apart between families" {
  book = [entry("a", "Xo."), entry("b", ".Xo", "1"), entry("c", "o.X", "2"), entry("d", "Xo.", "1")]
  [found] = all(book) else never
  expect outline(found) == "bd|c?a"
  expect found.relation("b", "d") == :linked and found.relation("d", "c") == :kept_apart
  expect found.relation("a", "b") == :undecided and found.relation("b", "a") == :undecided
}

test "a decision is shown only while one of the patterns that it's about bears it out" {
  var decided = entry("a", "Xo.", "1")
  decided.decision = Decision {
    verdict: :kept_apart,
    other_ids: ["b"],
    reason: "Slower.",
    director: "Pilar",
    made_at: Moment.epoch(),
  }

  (other, is_shown) = each(
    (entry("b", ".Xo", "2"), true),
    (entry("b", ".Xo", "1"), false),
    (entry("b", ".Xo"), false),
    (entry("c", ".Xo", "2"), false),
  )
  expect (all([decided, other])[0].decision_on(decided) is not none) == is_shown
}

type Row = (Bool, Bool, Clap, Bool?)

// Patterns this short often match. The last part of each row is one of two families, or none.
test "every entry is in exactly one cycle, along with just those that it matches" (
  rows: List<Row>,
) {
  var book = List<Entry>()
  for i, (is_late, is_accented, beat, family) in rows {
    clap = if is_accented { "X" } else { "o" }
    marks = if is_late { "{beat.mark}.{clap}" } else { "{clap}{beat.mark}." }
    book.push(entry("{i}", marks, family.map(it => "{it}")))
  }

  cycles = all(book).map(found => found.entries())
  for one in book {
    [own] = cycles.filter(entries => entries.has(one)) else panic("it isn't in just one")
    expect own.size == book.count(other => matches(one.details.beats, other.details.beats))
    expect own.all(other => matches(one.details.beats, other.details.beats))
  }
}
