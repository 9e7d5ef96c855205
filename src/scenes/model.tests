// Runs generated steps on the server and on a plain list that follows NOTES.md, and compares them
// after each. The list shares no code with the server.
import server/scenarios { TestClient, kill, start }
import ../../share/cycles { Cycle }
import ../decisions
import ../helpers/accounts { joined, signed_in }
import ../helpers/book { correct, revise, take_out, teachers, write_down }
import ../helpers/matches { link_with, outline, reopen, set_apart }
import ../main { play }
import ../patterns

with scenarios

// Three rotations of one cycle, and two of another, which is the first one backward. The third
// cycle is the first with a clap on an and, and the fourth is the first, half a beat late.
table Rotation | marks: Str | ands: Str | cycle: Int {
  first        | "Xo."      | "..."     | 1
  second       | "o.X"      | "..."     | 1
  third        | ".Xo"      | "..."     | 1
  backward     | ".oX"      | "..."     | 2
  shifted      | "X.o"      | "..."     | 2
  filled       | "Xo."      | "..o"     | 3
  refilled     | "o.X"      | ".o."     | 3
  late         | "..."      | "Xo."     | 4
}

// Each pattern begins with the first of these.
table Spelling | text: Str {
  usual        | "Manuela"
  lower        | "manuela"
  longer       | "Manuela Carrasco"
}

// A number picks one of the patterns that the step could be about.
type Step =
  | add(Rotation)
  | change(u8, Rotation)
  | renumber(u8, u8)
  | credit(u8, Spelling)
  | correct(u8, Spelling)
  | remove(u8)
  | link(u8, u8)
  | keep_apart(u8)
  | take_back(u8)
  | restart

type Steps = List<Step> where it.size <= 30

// A family is known by the number of the step that began it, and a reason by the one that gave it.
// `about` has the patterns that the reason was about, and that have stayed where they were.
data Row {
  id: Text,
  name: Text,
  cycle: Int,
  first_number: Int = 1,
  teacher: Spelling = :usual,
  family: Int? = none,
  reason: Text = "",
  about: List<Text> = [],
}

type Model { rows: List<Row> = [], step_count: Int = 0 }

// Until the director has decided on a cycle, its oldest pattern doesn't wait.
fn Model.is_waiting(self, row: Row) -> Bool {
  alike = @rows.filter(other => other.cycle == row.cycle)
  row.family is none and (alike[0] != row or alike.any(other => other.family is not none))
}

fn Model.pick(self, number: u8, fits: fn(Row) -> Bool) -> Int? {
  positions = List.filled_by(@rows.size, i => i).filter(i => fits(@rows[i]))
  if positions.is_empty() { none } else { positions[number % positions.size] }
}

// A decision gives a family to the pattern that it's measured against.
fn Model.settle(edit self, cycle: Int) {
  at = @pick(0, row => row.cycle == cycle and not @is_waiting(row)) else panic("one doesn't wait")
  if @rows[at].family is none { @rows[at].family = -@step_count }
}

// Puts a waiting pattern in a family, for a reason that's about the rows that `is_about` picks.
fn Model.place(edit self, at: Int, family: Int?, is_about: fn(Row) -> Bool) {
  about = @rows.filter(is_about).map(row => row.id)
  @rows[at] = Row { ..@rows[at], family, reason: "{@step_count}", about }
}

// This ends every decision that the pattern was part of, for good.
fn Model.unplace(edit self, at: Int) {
  id = copy @rows[at].id
  @rows[at] = Row { ..@rows[at], family: none, about: [] }
  for edit row in @rows { row.about.retain(other => other != id) }
}

fn Model.take_step(edit self, step: Step, lola: TestClient, director: TestClient) {
  @step_count += 1
  match step {
    :add(rotation) => {
      name = "{@step_count},"
      @rows.push(Row {
        id: write_down(lola, name, rotation.marks, ands: rotation.ands),
        name,
        cycle: rotation.cycle,
      })
    }
    :change(number, rotation) => {
      at = @pick(number, _ => true) else return
      revise(lola, @rows[at].id, marks: rotation.marks, ands: rotation.ands)
      if rotation.cycle != @rows[at].cycle { @unplace(at) }
      @rows[at].cycle = rotation.cycle
    }
    :renumber(number, first) => {
      at = @pick(number, _ => true) else return
      @rows[at].first_number = first % 3 + 1
      revise(lola, @rows[at].id, first_number: @rows[at].first_number)
    }
    :credit(number, teacher) => {
      at = @pick(number, _ => true) else return
      @rows[at].teacher = teacher
      revise(lola, @rows[at].id, teacher: teacher.text)
    }
    :correct(number, teacher) => {
      at = @pick(number, row => row.teacher != teacher) else return
      slip = @rows[at].teacher
      expect correct(lola, @rows[at].id, teacher.text) == @rows.count(row => row.teacher == slip)
      for edit row in @rows {
        if row.teacher == slip { row.teacher = teacher }
      }
    }
    :remove(number) => {
      at = @pick(number, _ => true) else return
      @unplace(at)
      take_out(lola, @rows.remove(at).id)
    }
    :link(number, other_number) => {
      at = @pick(number, row => @is_waiting(row)) else return
      cycle = @rows[at].cycle
      @settle(cycle)
      other = @pick(other_number, row => row.cycle == cycle and row.family is not none) else never
      link_with(director, @rows[at].id, @rows[other].id, "{@step_count}")
      family = @rows[other].family
      @place(at, family, row => row.family == family)
    }
    :keep_apart(number) => {
      at = @pick(number, row => @is_waiting(row)) else return
      (cycle, family) = (@rows[at].cycle, @step_count)
      @settle(cycle)
      set_apart(director, @rows[at].id, "{@step_count}")
      @place(at, family, row => row.cycle == cycle and row.family is not none)
    }
    :take_back(number) => {
      at = @pick(number, row => row.family is not none) else return
      reopen(director, @rows[at].id)
      @unplace(at)
    }
    :restart => {
      kill()
      start([])
    }
  }
}

fn names(rows: [Row]) -> Text { rows.map(row => row.name).join("") }

// This is written as `outline` is, with the oldest first throughout.
fn Model.outline(self) -> List<Text> {
  Set.of(@rows.map(row => row.cycle)).into_list().filter_map(cycle => {
    alike = @rows.filter(row => row.cycle == cycle)
    if alike.size == 1 { return none }
    settled = alike.filter(row => not @is_waiting(row))
    families = Set.of(settled.map(row => row.family))
      .into_list()
      .map(family => names(settled.filter(row => row.family == family)))
    some("{families.join("|")}?{names(alike.filter(row => @is_waiting(row)))}")
  })
}

fn Model.row(self, id: Str) -> Row { @rows.first_where(row => row.id == id) else never }

// These are the reasons that the Matches screen and each pattern's page are given.
fn Model.check_reasons(self, cycle: Cycle) {
  for one in cycle.entries() {
    ones = @row(one.id)
    expect (cycle.decision_on(one)?.reason else "")
      == if ones.about.is_empty() { "" } else { ones.reason }

    for other in cycle.entries() {
      others = @row(other.id)
      reason = if ones.about.has(other.id) {
        ones.reason
      } else if others.about.has(one.id) {
        others.reason
      } else {
        ""
      }

      expect (cycle.decision_between(one, other)?.reason else "") == reason
    }
  }
}

test "the server's matches agree with a plain list, whatever is done to the book" (steps: Steps) {
  set_time_limit(2m)
  play(() => {
    (lola, director) = (joined("lola"), signed_in("admin"))
    var model = Model {}
    for step in Rotation.all.map(rotation => Step.add(rotation)) + steps {
      model.take_step(step, lola, director)
      expect outline(lola) == model.outline()
      expect lola.send(Server.patterns.list()).map(entry => entry.details.first_number)
        == model.rows.map(row => row.first_number)
      expect teachers(lola) == model.rows.map(row => Text(row.teacher.text))
      expect lola.send(Server.decisions.waiting_count())
        == model.rows.count(row => model.is_waiting(row))
      for cycle in lola.send(Server.decisions.list()).cycles { model.check_reasons(cycle) }
    }
  })
}
