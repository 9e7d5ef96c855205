// A pattern's beats, ands and first number, when she changes it on two devices.
import test_tabs { BrowserTab, css }
import server/scenarios { TestClient, wait }
import ../../share/cycle { Half }
import ../helpers/accounts { joined }
import ../helpers/book { write_down }
import ../helpers/form { claps_on_pad }
import ../main { play }
import ../patterns

with scenarios, test_tabs

data Devices { lola: TestClient, id: Text, laptop: BrowserTab, phone: BrowserTab }

fn open_on_both(marks: Str, ands: Str? = none) -> Devices {
  lola = joined("lola")
  id = write_down(lola, "Soleá", marks, ands: ands)
  laptop = lola.open_tab("/patterns/{id}/edit")
  phone = lola.open_tab("/patterns/{id}/edit", browser: "phone")
  Devices { lola, id, laptop, phone }
}

// Saves on the first device, and presses Save on the second. With `closes`, the second's form is
// closed meanwhile, and her change comes back when she opens it again.
fn save_in_turn(first: BrowserTab, second: BrowserTab, closes: Bool) {
  form = second.address()
  if closes { second.click("Together") }
  first.click("Save")
  expect first.address() != form
  if closes { second.visit(form) }
  wait(2s)
  second.click("Save")
}

// Has each save second, and gives each answer. Returns whether she chose the phone's.
fn Devices.save_both_and_choose(self) -> Bool {
  (is_phone_second, keeps_mine) = (each(false, true), each(false, true))
  (first, second) = if is_phone_second { (@laptop, @phone) } else { (@phone, @laptop) }
  save_in_turn(first, second, each(false, true))
  expect second.count(css("button", text: "Keep mine")) == 1
  expect second.value("Count from") != ""
  expect not second.screen().contains("Choose one of the options.")

  second.click(if keeps_mine { "Keep mine" } else { "Use theirs" })
  second.click("Save")
  expect second.address() == "/patterns/{@id}"
  is_phone_second == keeps_mine
}

fn Devices.expect_saved(self, marks: Str, first_number: Int, ands: Str? = none) {
  saved = @lola.send(Server.patterns.own(@id))
  expect (saved.beats, saved.first_number) == (cycle.of(marks, ands: ands), first_number)
}

test "beats that are changed on two devices aren't mixed, and she chooses which to keep" {
  play(() => {
    devices = open_on_both(".oXo")
    Devices { laptop, phone, .. } = devices
    laptop.click("Beat 1, silent")
    phone.click("Beat 4, soft")
    laptop.click("Save")
    phone.click("Save")
    devices.expect_saved("ooXo", 1)
    expect phone.has_text(css("form"), "This changed while you were editing.")

    for button in ["Keep mine", "Save"] { phone.click(button) }
    devices.expect_saved(".oXX", 1)
  })
}

test "a start that's moved on another device doesn't part an and from its beat, and she's told" {
  play(() => {
    devices = open_on_both(".oXo")
    Devices { laptop, phone, .. } = devices
    for button in ["Show the ands", "Beat 3&, silent"] { phone.click(button) }
    for button in ["Start one beat later", "Save"] { laptop.click(button) }
    phone.click("Save")
    devices.expect_saved("oXo.", 2)
    expect phone.has_text(css("form"), "This changed while you were editing.")

    for button in ["Keep mine", "Save"] { phone.click(button) }
    devices.expect_saved(".oXo", 1, ands: "..o.")
  })
}

test "a start that's moved on one device and an accent on the other aren't mixed" {
  play(() => {
    devices = open_on_both("ooXooXoXoXoX")
    devices.laptop.click("Start one beat earlier")
    devices.phone.click("Beat 1, soft")
    chose_phone = devices.save_both_and_choose()

    wait(2s)
    accents = devices.laptop.texts(css(".strip .accented .count")).join(" ")
    if chose_phone {
      devices.expect_saved("XoXooXoXoXoX", 1)
      expect accents == "1 3 6 8 10 12"
    } else {
      devices.expect_saved("XooXooXoXoXo", 12)
      expect accents == "12 3 6 8 10"
    }
  })
}

test "a first number isn't left beyond the end of a pattern that the other device shortened" {
  play(() => {
    devices = open_on_both("XoXooXoo")
    devices.laptop.type("Count from", "6")
    for _ in 0..4 { devices.phone.click("One beat fewer") }
    if devices.save_both_and_choose() {
      devices.expect_saved("XoXo", 1)
    } else {
      devices.expect_saved("XoXooXoo", 6)
    }
  })
}

test "a new tempo on the other device leaves her no claps to choose between" {
  play(() => {
    devices = open_on_both("XoXooXoo")
    Devices { lola, id, laptop, phone } = devices
    laptop.type("Count from", "6")
    phone.type("Beats a minute", "200")
    (first, second) = each((laptop, phone), (phone, laptop))
    save_in_turn(first, second, each(false, true))
    expect not second.is_visible("Keep mine")

    // As for any field, she may be stopped once to see what has changed.
    if second.is_visible("Save") { second.click("Save") }
    devices.expect_saved("XoXooXoo", 6)
    expect lola.send(Server.patterns.own(id)).tempo == 200
  })
}

test "she's asked even if the first save only reaches her form as the server refuses hers" {
  play(() => {
    devices = open_on_both("ooXooXoXoXoX")
    Devices { laptop, phone, .. } = devices
    laptop.click("Start one beat earlier")
    laptop.set_network(:lost_request(1), only: "/_calls/patterns/update")
    laptop.click("Save")
    for button in ["Beat 1, soft", "Save"] { phone.click(button) }
    wait(10s)
    laptop.set_network(:ok)
    for button in ["Save", "Use theirs", "Save"] { laptop.click(button) }
    devices.expect_saved("XoXooXoXoXoX", 1)
  })
}

type Step = tap(u8, Half) | start_earlier | start_later | count_from(u8) | shorten | lengthen
type Steps = List<Step> where it.size <= 3

fn take_step(tab: BrowserTab, step: Step) {
  size = tab.count(css(".pad .plain.on_beat"))
  match step {
    :tap(beat, half) => tab.click(css(".pad > :nth-child({2 * (beat % size) + Int(half) + 1})"))
    :start_earlier => tab.click("Start one beat earlier")
    :start_later => tab.click("Start one beat later")
    :count_from(number) => tab.type("Count from", "{number % size + 1}")
    :shorten => tab.click("One beat fewer")
    :lengthen => tab.click("One beat more")
  }
}

// What's saved is what one device's pad showed, and she chooses which if both were changed.
fn expect_no_mixture(laptop_steps: [Step], phone_steps: [Step], closes: Bool, keeps_mine: Bool) {
  // No three steps silence all of these ands, so they're always drawn.
  Devices { id, laptop, phone, .. } = open_on_both("Xo.XoX", ands: "oo.oXo")
  at_first = claps_on_pad(phone)
  for step in laptop_steps { take_step(laptop, step) }
  for step in phone_steps { take_step(phone, step) }
  (theirs, mine) = (claps_on_pad(laptop), claps_on_pad(phone))

  save_in_turn(laptop, phone, closes)
  must_choose = mine != at_first and theirs != at_first and mine != theirs
  expect phone.count(css("button", text: "Keep mine")) == if must_choose { 1 } else { 0 }
  if must_choose {
    phone.click(if keeps_mine { "Keep mine" } else { "Use theirs" })
  }

  if phone.is_visible("Save") { phone.click("Save") }

  is_mine = if must_choose { keeps_mine } else { mine != at_first }
  expect phone.address() == "/patterns/{id}"
  expect phone.texts(css(".strip li")) == if is_mine { mine } else { theirs }
}

fn each_change() -> List<Step> {
  each([], [:tap(0, :on_and)], [:start_later], [:count_from(5)], [:shorten], [:lengthen])
}

test "no kind of change to the claps or the numbers is mixed with another device's" {
  set_time_limit(2m)
  play(() => expect_no_mixture(each_change(), each_change(), each(false, true), each(false, true)))
}

test "nor are several" (laptop_steps: Steps, phone_steps: Steps, closes: Bool, keeps_mine: Bool) {
  set_time_limit(2m)
  play(() => expect_no_mixture(laptop_steps, phone_steps, closes, keeps_mine))
}
