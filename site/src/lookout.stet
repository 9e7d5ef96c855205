// Stops the director's next decision once, if someone else has changed Matches under her, and
// keeps her reasons meanwhile.
//
// `calls.deciding_on` won't do here. It lets through a button that the change itself brought, and
// takes whatever comes with the answer to her own decision for hers.
import calls
import router
import ../../share/counting { Count }
import ../../share/cycle { Beat }
import ../../share/cycles { Cycle }
import ../../share/details { Details }
import ../../share/entry { Decision, Entry, Verdict }

// Where a decision leaves a pattern. With no verdict, it's waiting.
data Outcome { entry_id: Text, verdict: Verdict? }

// What Matches shows of a pattern, which leaves out its palo, its tempo and its notes.
data Row { written: Written, is_waiting: Bool, note: Decision? }
data Written { name: Text, contributor: Text, teacher: Text, beats: List<Beat>, count: Count }

// By the patterns' ids. The cards and their order follow from these.
fn rows_of(cycles: [Cycle]) -> Map<Text, Row> {
  var rows = Map<Text, Row>()
  for cycle in cycles {
    for entry in cycle.settled() {
      rows[entry.id] = Row {
        written: written(entry),
        is_waiting: false,
        note: cycle.decision_on(entry),
      }
    }

    for entry in cycle.waiting {
      rows[entry.id] = Row { written: written(entry), is_waiting: true, note: none }
    }
  }

  rows
}

fn written(entry: Entry) -> Written {
  Details { name, teacher, beats, .. } = entry.details
  Written { name, contributor: entry.contributor, teacher, beats, count: entry.details.count() }
}

// Whether her own decisions account for every difference.
fn is_as_she_left_it(before: Map<Text, Row>, after: Map<Text, Row>, own: [Outcome]) -> Bool {
  before.size == after.size and after.all((entry_id, now) => {
    was = before.get(entry_id) else return false

    // A note only goes because of what has happened to another row, and that row is judged.
    has_stayed = now.is_waiting == was.is_waiting and (now.note is none or now.note == was.note)
    now.written == was.written
      and (has_stayed or own.has(Outcome { entry_id, verdict: now.note?.verdict }))
  })
}

// These outlast the screen's view. After Back, that shows its old cards and then starts over.
var last_rows: Map<Text, Row>? = none
var under_way = List<Outcome>()
var is_stop_due = false
var is_press_stopped = false

// What she has typed, by the pattern's id. A new card can push that one's to another page.
var reasons = Map<Text, Text>()

pub fn reason_for(entry_id: Str) -> Text { @reasons.get(entry_id) else "" }
pub fn keep_reason(entry_id: Str, reason: Str) { @reasons[entry_id] = reason }

// Matches draws this once, with every cycle that it lists.
pub view Lookout(cycles: [Cycle]) {
  live rows = rows_of(cycles)

  task compare {
    restart on @rows

    if @last_rows is some(before) and not is_as_she_left_it(before, @rows, @under_way) {
      @is_stop_due = true
    }

    @last_rows = @rows
  }
}

task forget {
  run while router.segments().first() != "matches"

  @last_rows = none
  @is_stop_due = false
  @reasons.clear()
}

fn stop() {
  @is_stop_due = false
  fail calls.invalid("Matches has changed since you saw it. Look again, and then decide.")
}

// The page drops a click by itself if its button has only just come under the pointer. That has
// to be her one stop, so it's made as she lets go, and holds for any click that follows.
pub fn check_release(event: PointerEvent) {
  @is_press_stopped = @is_stop_due and event.button == 0
  if @is_press_stopped { stop() }
}

// A key's click has a count of 0. The second half of a double click is too soon to have looked.
pub fn check_click(event: PointerEvent) {
  is_same_press = event.click_count > 1 or (event.click_count == 1 and @is_press_stopped)
  @is_press_stopped = false
  if @is_stop_due or is_same_press { stop() }
}

// What `save` does to that pattern is her own doing, and stops nothing. Each wait for a draw lets
// `Lookout` compare whatever came with the server's answer.
pub fn decide(entry_id: Text, verdict: Verdict?, save: fn() fails calls.CallError) {
  outcome = Outcome { entry_id, verdict }
  @under_way.push(outcome)
  on_exit(() => @under_way.retain(it => it != outcome))
  await save() catch refusal {
    await next_draw()

    // The server has stopped her, and says to look again.
    if refusal.code == "changed_elsewhere" { @is_stop_due = false }
    fail refusal
  }

  await next_draw()
  _ = @reasons.swap_remove(entry_id)
}
