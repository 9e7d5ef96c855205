// Claps between the beats: reading them, writing them down and matching them.
import calls { Seen }
import test_tabs { css }
import server/scenarios { kill, start }
import ../../share/cycle
import ../decisions
import ../helpers/accounts { joined, signed_in }
import ../helpers/book { write_down }
import ../helpers/form { fill_in }
import ../helpers/matches { cycle_with, outline }
import ../main { play }
import ../patterns

with scenarios, test_tabs

test "a pattern's ands are drawn between its beats, on its card and on its own screen" {
  play(() => {
    lola = joined("lola")
    id = write_down(lola, "Contra", "X.o.", ands: ".o.X")
    tab = lola.open_tab(each("/", "/patterns/{id}"))
    expect tab.texts(css(".strip li")).join(", ")
      == "1 accented, 1& silent, 2 silent, 2& soft, 3 soft, 3& silent, 4 silent, 4& accented"
    expect tab.texts(css(".strip li:has(.mark.on_and) .count")) == ["1&", "2&", "3&", "4&"]
    expect tab.attribute(css(".dial .on_and.soft"), "transform") == "translate(-49.5 49.5)"
    expect tab.attribute(css(".dial polygon"), "points") == "70.0,-0.0 49.5,-49.5"
  })
}

test "a pattern with no clap on an and is drawn without them" {
  play(() => {
    lola = joined("lola")
    expect lola.open_tab("/patterns/{write_down(lola, "Base", "X.o.")}").count(css(".on_and")) == 0
  })
}

test "only patterns whose beats and ands all agree are matched, or can be linked" {
  play(() => {
    (lola, admin) = (joined("lola"), signed_in("admin"))
    a = write_down(lola, "A", "X.o.", ands: ".o..")
    _ = write_down(lola, "B", "o.X.", ands: "...o")
    _ = write_down(lola, "C", "o.X.", ands: ".o..")
    d = write_down(lola, "D", "X.o.")
    _ = write_down(lola, "E", "....", ands: "X.o.")
    _ = write_down(lola, "F", "X..oo...")
    expect outline(lola) == ["A?B"]

    tab = lola.open_tab("/matches")
    expect tab.texts(css(".shift")) == ["Starts on beat 3 of “A”"]
    expect tab.texts(css("[aria-label='The beats of B'] .count"))
      == ["3", "3&", "4", "4&", "1", "1&", "2", "2&"]

    // D isn't waiting, since it matches nothing. A copy of it is, and still can't join A.
    for (id, refusal) in [
      (d, "That pattern isn't waiting for a decision."),
      (write_down(lola, "G", "X.o."), "Only patterns that match can be linked."),
    ] {
      linking = Server.decisions.link(id, a, Seen.of(cycle_with(admin, id)), "")
      expect admin.send(linking) fails e and e.message == refusal
    }

    expect lola.send(Server.patterns.list()).all(entry => entry.family_id is none)
  })
}

test "a pattern that's all on the ands is saved, and one with no clap at all is refused" {
  play(() => {
    lola = joined("lola")
    tab = lola.open_tab("/new")
    expect tab.count(css(".pad button")) == 12
    tab.click("Show the ands")
    fill_in(tab, "Contratiempo")
    tab.click("Add to the book")
    expect tab.has_text(css("form"), "at least one of them is clapped")
    expect lola.send(Server.patterns.list()).is_empty()

    ands = List.filled_by(12, i => "{i + 1}&")
    for name in ands { tab.click("Beat {name}, silent") }
    tab.click("Add to the book")
    kill()
    start([])
    for path in [tab.address(), "/"] {
      tab.visit(path)
      expect tab.is_visible("Another palo · 12 beats")
      expect tab.texts(css(".strip li.soft .count")) == ands
      expect tab.count(css(".strip li.silent")) == 12 and tab.count(css(".strip li")) == 24
    }
  })
}

test "the form shows the ands while one is clapped, and until she hides them" {
  play(() => {
    lola = joined("lola")
    tab = lola.open_tab("/patterns/{write_down(lola, "Contra", "X.o.", ands: "X...")}/edit")
    expect tab.count(css(".pad button")) == 8 and tab.is_disabled("Show the ands")
    tab.click("Beat 1, accented")
    expect tab.texts(css(".pad .accented .count")) == ["1&"]
    tab.click("Beat 1&, accented")
    expect tab.texts(css(".pad .plain.silent .count")) == ["1", "1&", "2", "2&", "3&", "4", "4&"]
    tab.click("Show the ands")
    expect tab.count(css(".pad button")) == 4
  })
}

test "an and is moved and removed with its beat, and a traditional pattern has none" {
  play(() => {
    lola = joined("lola")
    id = write_down(lola, "Contra", "X.o.", ands: "o..X")
    tab = lola.open_tab("/patterns/{id}/edit")
    for button in ["Start one beat later", "One beat fewer", "One beat more", "Save"] {
      tab.click(button)
    }

    expect lola.send(Server.patterns.own(id)).beats == cycle.of(".o..", ands: "..X.")

    tab.visit("/new")
    for button in ["Show the ands", "Beat 2&, silent", "Tangos"] { tab.click(button) }
    expect tab.texts(css(".pad .plain:not(.silent) .count")) == ["2", "3", "4"]
  })
}
