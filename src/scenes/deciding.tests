// The Matches screen, and the director's decisions on it.
import test_tabs { css }
import server/scenarios { becomes_true, wait }
import ../helpers/accounts { joined, signed_in }
import ../helpers/book { write_down }
import ../helpers/matches { Troupe, outline, troupe }
import ../main { play }

with scenarios, test_tabs

test "matches are lined up beat under beat, and each keeps its own numbers" {
  play(() => {
    tab = troupe().lola.open_tab("/matches")
    expect tab.texts(css(".credit"))
      == ["lola, taught by Manuela", "rocio, taught by Manuela", "rocio, taught by Manuela"]
    expect tab.texts(css(".shift")) == ["Starts on beat 2 of “A”", "Starts on beat 4 of “A”"]
    expect tab.texts(css("[aria-label='The beats of A'] li"))
      == ["1 accented", "2 soft", "3 soft", "4 silent"]
    expect tab.texts(css("[aria-label='The beats of B'] li"))
      == ["4 accented", "1 soft", "2 soft", "3 silent"]
    expect tab.texts(css("[aria-label='The beats of C'] li"))
      == ["2 accented", "3 soft", "4 soft", "1 silent"]
  })
}

test "the director links, keeps apart and reconsiders, and a member watches without buttons" {
  play(() => {
    Troupe { lola, pilar, .. } = troupe()
    (tab, watcher) = (pilar.open_tab("/matches"), lola.open_tab("/matches"))
    expect tab.texts(css("nav .badge")) == ["2 waiting"]
    expect watcher.count(css("main button")) == 0

    tab.type("Reason for B", "Both from Manuela")
    tab.click("Link with “A”: B")
    expect tab.texts(css("#open h4")) == ["Linked as variants", "Waiting"]
    expect tab.texts(css("nav .badge")) == ["1 waiting"]
    tab.click("Keep apart: C")
    expect tab.is_visible("Every match has been decided.") and tab.count(css("nav .badge")) == 0

    notes: List<Text> = [
      "Linked by pilar on Mar 1, 2027: Both from Manuela",
      "Kept apart by pilar on Mar 1, 2027",
    ]
    expect becomes_true(15s, () => watcher.texts(css("#decided .decision")) == notes)
    expect watcher.texts(css(".linked h3")) == ["A", "B"]
    expect watcher.count(css("main button")) == 0

    tab.click("Reconsider B")
    tab.click("Link with “C”: B")
    expect outline(lola) == ["A|BC?"]
  })
}

test "a decision whose reply is lost is made once, and isn't reported as a clash" {
  play(() => {
    pilar = troupe().pilar
    tab = pilar.open_tab("/matches")
    tab.set_network(:lost_reply(1))
    tab.click("Link with “A”: B")
    wait(45s)
    expect outline(pilar) == ["AB?C"] and not tab.has_text(css("body"), "changed since")
    expect tab.texts(css("#open h4")) == ["Linked as variants", "Waiting"]
  })
}

test "patterns that only resemble each other aren't listed" {
  play(() => {
    lola = joined("lola")
    for marks in ["Xoo", "XooXoo", "Xo."] { _ = write_down(lola, marks, marks) }
    expect lola.open_tab("/matches")
      .is_visible("No two patterns in the book are the same cycle yet.")
  })
}

test "a long list of matches is shown thirty at a time, and a page that empties gives way" {
  play(() => {
    admin = signed_in("admin")
    for size in 2..=32 {
      rest = ".".repeat(size - 1)
      _ = (write_down(admin, "A{size}", "X{rest}"), write_down(admin, "B{size}", "{rest}X"))
    }

    tab = admin.open_tab("/matches")
    expect tab.count(css("#open article")) == 30 and tab.texts(css("nav .badge")) == ["31 waiting"]
    tab.click("Next page")
    expect tab.texts(css("#open h3")) == ["A32", "B32"]
    tab.click("Link with “A32”: B32")
    expect tab.count(css("#open article")) == 30 and tab.texts(css("#decided h3")) == ["A32", "B32"]
  })
}
