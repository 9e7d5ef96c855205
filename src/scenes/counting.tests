// Numbering a pattern's beats as its contributor counts them.
import test_tabs { BrowserTab, css }
import server/scenarios
import ../account { joined }
import ../decisions { link_with, outline }
import ../main { play }
import ../patterns { renumber, write_down }
import ../people { invited }

with scenarios, test_tabs

fn numbers_of(tab: BrowserTab, name: Str) -> Text {
  tab.texts(css(".entry [aria-label='The beats of {name}'] .on_beat .count")).join(" ")
}

test "the dial keeps the highest number on top, and marks her first beat" {
  play(() => {
    lola = joined("lola")
    id = write_down(lola, "Tangos", "Xo..", ands: "o...")
    renumber(lola, id, 4)
    tab = lola.open_tab(each("/", "/patterns/{id}"))
    expect tab.texts(css(".strip .count")).join(" ") == "4 4& 1 1& 2 2& 3 3&"
    expect tab.texts(css(".dial .start")) == ["4"]
      and tab.attribute(css(".dial .start"), "y") == "-90"
    expect tab.attribute(css(".dial polygon"), "points") == "-0.0,-70.0"
    expect tab.attribute(css(".dial circle.soft"), "cx") == "70.0"
    expect tab.attribute(css(".dial .on_and.soft"), "transform") == "translate(49.5 -49.5)"
  })
}

test "a new number keeps a link and everyone else's count, and a changed and ends the link" {
  play(() => {
    (lola, rocio, (pilar, _)) = (joined("lola"), joined("rocio"), invited("pilar", :director))
    a = write_down(lola, "A", "X.o.", ands: ".o..")
    b = write_down(rocio, "B", "o.X.", ands: "...o")
    _ = write_down(lola, "D", "X.o.")
    link_with(pilar, b, a)
    renumber(rocio, b, 3)
    expect outline(lola) == ["AB?"]

    tab = rocio.open_tab("/patterns/{b}")
    expect numbers_of(tab, "B") == "3 4 1 2"
    expect tab.texts(css(".shift")) == ["Starts on beat 1 of this count"]
    for path in ["/", "/matches", "/patterns/{a}"] {
      tab.visit(path)
      expect numbers_of(tab, "A") == "1 2 3 4" and numbers_of(tab, "B") == "1 2 3 4"
      expect tab.texts(css("[aria-label='The beats of B'] .start .count")) == ["3"]
    }

    tab.visit("/patterns/{b}/edit")
    expect tab.count(css(".alert")) == 0
    for clap in ["soft", "accented"] { tab.click(css(".pad .on_and.plain.{clap}")) }
    expect tab.has_text(css(".alert"), "decision to link it or keep it apart will end")
    tab.click("Save")
    expect outline(lola) == ["B?D"] and lola.send(Server.patterns.one(b)).family_id is none
  })
}
