// Notices when someone else changes what Matches shows. look_again.stet does the stopping.
//
// `calls.deciding_on` won't do here. It lets through a button that the change itself brought, and
// takes whatever comes with the answer to her own decision for hers.
import calls
import ../../share/cycles { Cycle }
import ../../share/entry { Decision, Verdict }
import ./entry_row { Written }

// With no verdict, she's having the pattern wait again.
pub data OwnDecision { entry_id: Text, verdict: Verdict? }

// What Matches shows of a pattern.
data Row { written: Written, is_waiting: Bool, note: Decision? }

// These outlast the screen's view. After Back, that shows its old cards and then starts over.
var last_rows: Map<Text, Row>? = none
var under_way = List<OwnDecision>()

// Matches draws this once, with every cycle that it lists.
pub view Lookout(cycles: [Cycle], on.change) {
  live rows = rows_of(cycles)

  task compare {
    restart on @rows

    if @last_rows is some(before) and not is_as_she_left_it(before, @rows, @under_way) {
      on.change()
    }

    @last_rows = @rows
  }
}

// What `save` does to that pattern isn't taken for a change. Each wait for a draw lets `Lookout`
// compare whatever came with the server's answer.
pub fn allowing(decision: OwnDecision, save: fn() fails calls.CallError) {
  @under_way.push(decision)
  on_exit(() => @under_way.retain(it => it != decision))
  await save() catch refusal {
    await next_draw()
    fail refusal
  }

  await next_draw()
}

// Whatever Matches shows next isn't a change.
pub fn forget() { @last_rows = none }

// By the patterns' ids. The cards and their order follow from these.
fn rows_of(cycles: [Cycle]) -> Map<Text, Row> {
  var rows = Map<Text, Row>()
  for cycle in cycles {
    for entry in cycle.settled() {
      note = cycle.decision_on(entry)
      rows[entry.id] = Row { written: Written.of(entry), is_waiting: false, note }
    }

    for entry in cycle.waiting {
      rows[entry.id] = Row { written: Written.of(entry), is_waiting: true, note: none }
    }
  }

  rows
}

// Whether her own decisions account for every difference.
fn is_as_she_left_it(before: Map<Text, Row>, after: Map<Text, Row>, own: [OwnDecision]) -> Bool {
  before.size == after.size and after.all((entry_id, now) => {
    was = before.get(entry_id) else return false

    // A note only goes because of what has happened to another row, and that row is judged.
    has_stayed = now.is_waiting == was.is_waiting and (now.note is none or now.note == was.note)
    now.written == was.written
      and (has_stayed or own.has(OwnDecision { entry_id, verdict: now.note?.verdict }))
  })
}
