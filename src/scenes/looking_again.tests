// The director's next decision is stopped once if someone else has changed Matches.
import calls { Edit }
import test_tabs { BrowserTab, css }
import server/scenarios { TestClient, becomes_true, wait }
import ../../share/details { Details }
import ../../share/entry { Entry }
import ../../share/matching
import ../account
import ../helpers/accounts { joined, signed_in }
import ../helpers/book { edit_of, revise, take_out, write_down }
import ../helpers/matches { Troupe, cycle_with, link_with, outline, reopen, set_apart, troupe }
import ../main { play }
import ../patterns

with scenarios, test_tabs

const soleas = "Soleá?Soleá de Rocío"
const guajiras = "Guajira?Guajira de Rocío"

data Members { lola: TestClient, rocio: TestClient, carmen: TestClient }

// The soleás wait for Carmen, the director. Lola's guajira is older, and matches nothing yet.
fn with_soleas_waiting() -> Members {
  (lola, rocio, carmen) = (joined("lola"), joined("rocio"), joined("carmen", :director))
  _ = (write_down(lola, "Guajira", "XooXooXoXoXX"), write_down(lola, "Soleá", "ooXooXoXoXoX"))
  _ = write_down(rocio, "Soleá de Rocío", "XooXooXoXoXo")
  Members { lola, rocio, carmen }
}

fn add_guajira(rocio: TestClient) -> Text { write_down(rocio, "Guajira de Rocío", "XXooXooXoXoX") }

fn is_told_to_look_again(tab: BrowserTab) -> Bool {
  tab.screen().contains("Look again, and then decide.")
}

test "a new card stops her next press once, on either card, however soon and however it's made" {
  set_time_limit(2m)
  play(() => {
    Members { rocio, carmen, .. } = with_soleas_waiting()
    tab = carmen.open_tab("/matches")
    tab.resize(1280, 1200)
    tab.type("Reason for Soleá de Rocío", "Hers is slower")
    (name, is_linking, is_touch) = (each("Guajira", "Soleá"), each(false, true), each(false, true))
    button = if is_linking { "Link with “{name}”" } else { "Keep apart" }
    if not is_touch { tab.hover("{button.replace(name, "Soleá")}: Soleá de Rocío") }

    _ = add_guajira(rocio)
    expect becomes_true(1s, () => tab.count(css("article")) == 2)
    wait(each(100ms, 5s))

    target = "{button}: {name} de Rocío"
    if is_touch { tab.tap(target) } else { tab.click(target) }
    expect outline(carmen) == [guajiras, soleas] and is_told_to_look_again(tab)
    expect tab.value("Reason for Soleá de Rocío") == "Hers is slower"

    wait(1s)
    if is_touch { tab.tap(target) } else { tab.click(target) }
    decided = "{name}{if is_linking { "" } else { "|" }}{name} de Rocío?"
    expect outline(carmen) == if name == "Soleá" { [guajiras, decided] } else { [decided, soleas] }
    expect not is_told_to_look_again(tab)
  })
}

test "neither her own decisions nor a pattern that matches nothing stop her" {
  play(() => {
    Members { lola, rocio, carmen } = with_soleas_waiting()
    _ = add_guajira(rocio)
    tab = carmen.open_tab("/matches")
    _ = write_down(lola, "Tangos", ".XXX")
    wait(5s)
    tab.click("Keep apart: Guajira de Rocío")
    tab.click("Link with “Soleá”: Soleá de Rocío")
    expect outline(carmen) == ["Guajira|Guajira de Rocío?", "SoleáSoleá de Rocío?"]
  })
}

test "a card that goes stops her first press on another, and not her second" {
  play(() => {
    Members { rocio, carmen, .. } = with_soleas_waiting()
    guajira = add_guajira(rocio)
    tab = carmen.open_tab("/matches")
    take_out(rocio, guajira)
    wait(5s)
    tab.click("Keep apart: Soleá de Rocío")
    expect outline(carmen) == [soleas] and is_told_to_look_again(tab)
    tab.click("Keep apart: Soleá de Rocío")
    expect outline(carmen) == ["Soleá|Soleá de Rocío?"]
  })
}

test "a card that comes and goes again stops her too, and so does one that meets a key or a double click" {
  play(() => {
    Members { rocio, carmen, .. } = with_soleas_waiting()
    tab = carmen.open_tab("/matches")
    guajira = add_guajira(rocio)
    wait(5s)
    take_out(rocio, guajira)
    wait(5s)

    button = "Keep apart: Soleá de Rocío"
    if each(false, true) { tab.double_click(button) } else { tab.press_in(button, "enter") }
    expect outline(carmen) == [soleas] and is_told_to_look_again(tab)
    wait(1s)
    if each(false, true) { tab.click(button) } else { tab.press_in(button, "enter") }
    expect outline(carmen) == ["Soleá|Soleá de Rocío?"]
  })
}

test "a change that comes with the answer to her own decision isn't taken for hers" {
  play(() => {
    Members { lola, rocio, carmen } = with_soleas_waiting()
    (guajira, admin) = (add_guajira(rocio), signed_in("admin"))
    tab = carmen.open_tab("/matches")
    tab.set_network(:late_reply(1s))
    tab.click("Keep apart: Guajira de Rocío")
    match each(0..3) {
      0 => _ = write_down(lola, "Another", "XooXooXoXoXX")
      1 => revise(rocio, guajira, teacher: "La Tati")
      else => reopen(admin, cycle_with(admin, guajira).families[0].entries[0].id)
    }

    wait(5s)
    tab.click("Keep apart: Soleá de Rocío")
    expect outline(carmen)[1] == soleas and is_told_to_look_again(tab)
  })
}

test "if the server is the one to stop her, her screen doesn't stop her again" {
  play(() => {
    Members { lola, carmen, .. } = with_soleas_waiting()
    tab = carmen.open_tab("/matches")
    tab.set_network(:late_request(1s))
    tab.click("Keep apart: Soleá de Rocío")
    _ = write_down(lola, "X", "ooXooXoXoXoX")
    wait(5s)
    expect outline(carmen) == ["{soleas}X"] and is_told_to_look_again(tab)
    tab.click("Keep apart: Soleá de Rocío")
    expect outline(carmen) == ["Soleá|Soleá de Rocío?X"]
  })
}

test "a card that Back brings stops her, and one that came before she followed a link doesn't" {
  play(() => {
    Members { rocio, carmen, .. } = with_soleas_waiting()
    tab = carmen.open_tab("/matches")
    tab.type("Reason for Soleá de Rocío", "Hers is slower")
    tab.click("Soleá")
    _ = add_guajira(rocio)
    wait(5s)

    // Back shows the cards that she left, until the server has answered.
    goes_back = each(false, true)
    if goes_back { tab.back() } else { tab.click(css("nav [href='/matches']")) }
    wait(5s)
    tab.click("Keep apart: Guajira de Rocío")
    expect (outline(carmen) == [guajiras, soleas]) == goes_back
    expect is_told_to_look_again(tab) == goes_back
    if goes_back {
      expect tab.value("Reason for Soleá de Rocío") == "Hers is slower"
    }
  })
}

test "her reason follows a card that's pushed to the next page, and goes once it's given" {
  play(() => {
    admin = signed_in("admin")
    for size in 2..=32 {
      _ = write_down(admin, "A{size}", "X{".".repeat(size - 1)}")
      if size > 2 { _ = write_down(admin, "B{size}", "{".".repeat(size - 1)}X") }
    }

    tab = admin.open_tab("/matches")
    tab.type("Reason for B32", "It's slower")
    tab.reload()
    _ = write_down(joined("lola"), "B2", ".X")
    wait(5s)
    tab.click("Next page")
    expect tab.value("Reason for B32") == "It's slower"
    for _ in 0..2 { tab.click("Keep apart: B32") }
    expect tab.has_text(css(".decision"), "It's slower")
    tab.click("Reconsider B32")
    expect tab.value("Reason for B32") == ""
  })
}

test "the director is stopped once if a pattern changed while she was away" {
  play(() => {
    Troupe { rocio, pilar, b, .. } = troupe()
    tab = pilar.open_tab("/matches")
    tab.hide()
    revise(rocio, b, marks: "o.Xo")
    tab.show()
    tab.click("Link with “A”: B")
    expect tab.has_text(css("body"), "has changed since") and outline(pilar) == ["A?BC"]
    tab.click("Link with “A”: B")
    expect outline(pilar) == ["AB?C"]
  })
}

test "a slow decision doesn't undo one that overtook it" {
  play(() => {
    Troupe { pilar, a, b, .. } = troupe()
    tab = pilar.open_tab("/matches")
    admin = signed_in("admin")
    tab.set_network(:late_request(2s))
    tab.click("Keep apart: B")
    link_with(admin, b, a)
    expect becomes_true(10s, () => tab.has_text(css("body"), "Look again, and then decide."))
    expect outline(pilar) == ["AB?C"]
  })
}

test "she's stopped, and keeps her reason, if the cycle's oldest pattern is removed as she decides" {
  play(() => {
    Troupe { lola, pilar, a, .. } = troupe()
    tab = pilar.open_tab("/matches")
    tab.type("Reason for C", "Slower than A")
    take_out(lola, a)
    wait(15s)
    tab.click("Keep apart: C")
    expect outline(pilar) == ["B?C"] and tab.has_text(css("body"), "has changed since")
    expect tab.value("Reason for C") == "Slower than A"
  })
}

test "whichever pattern comes, goes or changes, her next press is stopped and her reason stays" {
  play(() => {
    (lola, admin) = (joined("lola"), signed_in("admin"))
    ids = ["XX..", "Xoo.", "oo.X", "o.Xo", ".Xoo"].map(marks => write_down(lola, marks, marks))
    if each(false, true) { link_with(admin, ids[2], ids[1]) }
    tab = admin.open_tab("/matches")
    tab.type("Reason for .Xoo", "It's slower")

    // The first is another cycle, and is older than all of this one's.
    match each(0..5) {
      0 => revise(lola, ids[0], marks: "Xoo.")
      1 => revise(lola, ids[each(1..4)], marks: "XXX.")
      2 => revise(lola, ids[each(1..4)], marks: ".Xoo")
      3 => take_out(lola, ids[each(1..4)])
      else => _ = write_down(lola, "New", "Xoo.")
    }

    wait(15s)
    as_it_is = outline(lola)
    tab.click("Keep apart: .Xoo")
    expect outline(lola) == as_it_is
    tab.click("Keep apart: .Xoo")
    expect lola.send(Server.patterns.one(ids[4])).decision?.reason == "It's slower"
  })
}

// What someone else does to one of Lola's patterns, or to a name that's shown with it.
type Change =
  | add_again
  | remove
  | move_start
  | clap_again
  | renumber
  | rename
  | credit
  | hurry
  | annotate
  | decide_or_reconsider
  | rename_contributor
  | rename_admin

// A number picks one of the buttons that decide, or one of the patterns.
type Step = press(u8) | change(Change, u8)
type Steps = List<Step> where it.size <= 12

fn rename(member: TestClient) {
  name = member.send(Server.account.my_name())
  _ = member.send(Server.account.rename(Edit.of(name, "{name}a")))
}

fn make(change: Change, entry: Entry, lola: TestClient, admin: TestClient, turn: Int) {
  var details = entry.details
  match change {
    :add_again => _ = lola.send(Server.patterns.add(Details { ..details, name: "New {turn}" }))
    :remove => take_out(lola, entry.id)
    :move_start => details.beats = matching.started_at(details.beats, 1)
    :clap_again => details.beats.push(:soft)
    :renumber => details.first_number = details.first_number % details.beats.size + 1
    :rename => details.name = "{details.name}'"
    :credit => details.teacher = "{details.teacher}'"
    :hurry => details.tempo += 1
    :annotate => details.notes = "{details.notes}'"
    :decide_or_reconsider => {
      is_waiting = cycle_with(admin, entry.id).waiting.any(it => it.id == entry.id)
      if is_waiting { set_apart(admin, entry.id) } else { reopen(admin, entry.id) }
    }
    :rename_contributor => rename(lola)
    :rename_admin => rename(admin)
  }

  if details != entry.details {
    _ = lola.send(Server.patterns.update(entry.id, edit_of(entry.details, details)))
  }
}

// The labels of the buttons that decide, from a screen that has each in brackets.
fn decision_buttons(tab: BrowserTab) -> List<Text> {
  labels = tab.screen().split('[').list().map(rest => Text(rest.cut(']').0))
  labels.filter(label => ["Link with", "Keep apart", "Reconsider"].any(it => label.starts_with(it)))
}

// This goes only by the words on her screen, and ends with two presses.
fn expect_stops_just_after_changes(steps: [Step]) {
  (lola, admin, carmen) = (joined("lola"), signed_in("admin"), joined("carmen", :director))
  ids = ["Xo.", "o.X", ".Xo", "XXo.", "Xo.X", "XoXoo"].map(marks => write_down(lola, marks, marks))
  link_with(admin, ids[1], ids[0])
  tab = carmen.open_tab("/matches")

  var has_changed = false
  for turn, step in steps + [Step.press(0), :press(0)] {
    (book, shown) = (lola.send(Server.patterns.list()), tab.texts(css("article")))
    buttons = decision_buttons(tab)
    match step {
      :change(change, which) if not book.is_empty() => {
        make(change, book[which % book.size], lola, admin, turn)
        wait(2s)
        if tab.texts(css("article")) != shown { has_changed = true }
      }
      :press(which) if not buttons.is_empty() => {
        tab.click(buttons[which % buttons.size])
        wait(2s)
        expect (lola.send(Server.patterns.list()) == book) == has_changed
        expect is_told_to_look_again(tab) == has_changed
        has_changed = false
      }
      else => {}
    }
  }
}

test "whatever changes the words on Matches stops her once, and nothing else does" {
  set_time_limit(2m)
  play(() => expect_stops_just_after_changes([:change(each(Change.all), each(4, 5, 1))]))
}

test "that holds however her presses and others' changes follow each other" (steps: Steps) {
  set_time_limit(2m)
  play(() => expect_stops_just_after_changes(steps))
}
