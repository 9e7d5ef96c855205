// Stops the director's next decision once, and tells her to look again.
//
// A stop falls due when the lookout notices a change. It's cleared when it stops a press, when the
// server tells her to look again in its place, or when she leaves Matches.
import calls

var is_due = false

// Whether the pointer's last release was stopped, and the click that follows it hasn't come yet.
var is_release_stopped = false

pub fn make_due() { @is_due = true }
pub fn clear() { @is_due = false }

// Every button that makes a decision is one of these.
pub view DecisionButton(on.press, children: view(), ...button) {
  <button
    on.pointerup={check_release(event)}
    on.click={
      check_click(event)
      await on.press()
    }
    ...
  >
    children()
  </button>
}

// The page drops a click by itself if its button has only just come under the pointer. That has
// to be her one stop, so it's made as she lets go, and holds for any click that follows.
fn check_release(event: PointerEvent) {
  @is_release_stopped = @is_due and event.button == 0
  if @is_release_stopped { stop() }
}

// A key's click has a count of 0. The second half of a double click is too soon to have looked.
fn check_click(event: PointerEvent) {
  is_same_press = event.click_count > 1 or (event.click_count == 1 and @is_release_stopped)
  @is_release_stopped = false
  if @is_due or is_same_press { stop() }
}

fn stop() {
  clear()
  fail calls.invalid("Matches has changed since you saw it. Look again, and then decide.")
}
