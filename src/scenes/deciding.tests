import test_tabs { css }
import server/scenarios { becomes_true, wait }
import ../helpers/accounts { joined, signed_in }
import ../helpers/book { revise, take_out, write_down }
import ../helpers/matches { Troupe, link_with, outline, troupe }
import ../main { play }
import ../patterns

with scenarios, test_tabs

test "matches are lined up beat under beat, and each keeps its own numbers" {
  play(() => {
    tab = troupe().lola.open_tab("/matches")
    expect tab.texts(css(".credit"))
      == ["lola, taught by Manuela", "rocio, taught by Manuela", "rocio, taught by Manuela"]
    expect tab.texts(css(".shift")) == ["Starts on beat 2 of “A”", "Starts on beat 4 of “A”"]
    expect tab.texts(css("[aria-label='The beats of A'] li"))
      == ["1 accented", "2 soft", "3 soft", "4 silent"]
    expect tab.texts(css("[aria-label='The beats of B'] li"))
      == ["4 accented", "1 soft", "2 soft", "3 silent"]
    expect tab.texts(css("[aria-label='The beats of C'] li"))
      == ["2 accented", "3 soft", "4 soft", "1 silent"]
  })
}

test "the director links, keeps apart and reconsiders, and a member watches without buttons" {
  play(() => {
    Troupe { lola, pilar, .. } = troupe()
    (tab, watcher) = (pilar.open_tab("/matches"), lola.open_tab("/matches"))
    expect tab.texts(css("nav .badge")) == ["2 waiting"]
    expect watcher.count(css("main button")) == 0

    tab.type("Reason for B", "Both from Manuela")
    tab.click("Link with “A”: B")
    expect tab.texts(css("#open h4")) == ["Linked as variants", "Waiting"]
    expect tab.texts(css("nav .badge")) == ["1 waiting"]
    tab.click("Keep apart: C")
    expect tab.is_visible("Every match has been decided.") and tab.count(css("nav .badge")) == 0

    notes: List<Text> = [
      "Linked by pilar on Mar 1, 2027: Both from Manuela",
      "Kept apart by pilar on Mar 1, 2027",
    ]
    expect becomes_true(15s, () => watcher.texts(css("#decided .decision")) == notes)
    expect watcher.texts(css(".linked h3")) == ["A", "B"]
    expect watcher.count(css("main button")) == 0

    tab.click("Reconsider B")
    tab.click("Link with “C”: B")
    expect outline(lola) == ["A|BC?"]
  })
}

test "the director is stopped once if a pattern changed while she was away" {
  play(() => {
    Troupe { rocio, pilar, b, .. } = troupe()
    tab = pilar.open_tab("/matches")
    tab.hide()
    revise(rocio, b, marks: "o.Xo")
    tab.show()
    tab.click("Link with “A”: B")
    expect tab.has_text(css("body"), "has changed since") and outline(pilar) == ["A?BC"]
    tab.click("Link with “A”: B")
    expect outline(pilar) == ["AB?C"]
  })
}

test "a slow decision doesn't undo one that overtook it" {
  play(() => {
    Troupe { pilar, a, b, .. } = troupe()
    tab = pilar.open_tab("/matches")
    admin = signed_in("admin")
    tab.set_network(:late_request(2s))
    tab.click("Keep apart: B")
    link_with(admin, b, a)
    expect becomes_true(10s, () => tab.has_text(css("body"), "Look again, and then decide."))
    expect outline(pilar) == ["AB?C"]
  })
}

test "a decision whose reply is lost is made once, and isn't reported as a clash" {
  play(() => {
    pilar = troupe().pilar
    tab = pilar.open_tab("/matches")
    tab.set_network(:lost_reply(1))
    tab.click("Link with “A”: B")
    wait(45s)
    expect outline(pilar) == ["AB?C"] and not tab.has_text(css("body"), "changed since")
    expect tab.texts(css("#open h4")) == ["Linked as variants", "Waiting"]
  })
}

test "patterns that only resemble each other aren't listed" {
  play(() => {
    lola = joined("lola")
    for marks in ["Xoo", "XooXoo", "Xo."] { _ = write_down(lola, marks, marks) }
    expect lola.open_tab("/matches")
      .is_visible("No two patterns in the book are the same cycle yet.")
  })
}

test "a long list of matches is shown thirty at a time, and a page that empties gives way" {
  play(() => {
    admin = signed_in("admin")
    for size in 2..=32 {
      rest = ".".repeat(size - 1)
      _ = (write_down(admin, "A{size}", "X{rest}"), write_down(admin, "B{size}", "{rest}X"))
    }

    tab = admin.open_tab("/matches")
    expect tab.count(css("#open article")) == 30 and tab.texts(css("nav .badge")) == ["31 waiting"]
    tab.click("Next page")
    expect tab.texts(css("#open h3")) == ["A32", "B32"]
    tab.click("Link with “A32”: B32")
    expect tab.count(css("#open article")) == 30 and tab.texts(css("#decided h3")) == ["A32", "B32"]
  })
}

test "she's stopped, and keeps her reason, if the cycle's oldest pattern is removed as she decides" {
  play(() => {
    Troupe { lola, pilar, a, .. } = troupe()
    tab = pilar.open_tab("/matches")
    tab.type("Reason for C", "Slower than A")
    take_out(lola, a)
    wait(15s)
    tab.click("Keep apart: C")
    expect outline(pilar) == ["B?C"] and tab.has_text(css("body"), "has changed since")
    expect tab.value("Reason for C") == "Slower than A"
  })
}

test "whichever pattern comes, goes or changes, her next press is stopped and her reason stays" {
  play(() => {
    (lola, admin) = (joined("lola"), signed_in("admin"))
    ids = ["XX..", "Xoo.", "oo.X", "o.Xo", ".Xoo"].map(marks => write_down(lola, marks, marks))
    if each(false, true) { link_with(admin, ids[2], ids[1]) }
    tab = admin.open_tab("/matches")
    tab.type("Reason for .Xoo", "It's slower")

    // The first is another cycle, and is older than all of this one's.
    match each(0..5) {
      0 => revise(lola, ids[0], marks: "Xoo.")
      1 => revise(lola, ids[each(1..4)], marks: "XXX.")
      2 => revise(lola, ids[each(1..4)], marks: ".Xoo")
      3 => take_out(lola, ids[each(1..4)])
      else => _ = write_down(lola, "New", "Xoo.")
    }

    wait(15s)
    as_it_is = outline(lola)
    tab.click("Keep apart: .Xoo")
    expect outline(lola) == as_it_is
    tab.click("Keep apart: .Xoo")
    expect lola.send(Server.patterns.one(ids[4])).decision?.reason == "It's slower"
  })
}
