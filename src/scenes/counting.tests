// Numbering a pattern's beats as its contributor counts them.
import test_tabs { BrowserTab, css }
import server/scenarios
import ../helpers/accounts { joined }
import ../helpers/book { revise, write_down }
import ../helpers/form { numbers_on_pad }
import ../helpers/matches { link_with, outline }
import ../main { play }
import ../patterns

with scenarios, test_tabs

fn numbers_of(tab: BrowserTab, name: Str) -> Text {
  tab.texts(css(".entry [aria-label='The beats of {name}'] .on_beat .count")).join(" ")
}

test "the dial keeps the highest number on top, and marks her first beat" {
  play(() => {
    lola = joined("lola")
    id = write_down(lola, "Tangos", "Xo..", ands: "o...")
    revise(lola, id, first_number: 4)
    tab = lola.open_tab(each("/", "/patterns/{id}"))
    expect tab.texts(css(".strip .count")).join(" ") == "4 4& 1 1& 2 2& 3 3&"
    expect tab.texts(css(".dial .start")) == ["4"]
      and tab.attribute(css(".dial .start"), "y") == "-90"
    expect tab.attribute(css(".dial polygon"), "points") == "-0.0,-70.0"
    expect tab.attribute(css(".dial circle.soft"), "cx") == "70.0"
    expect tab.attribute(css(".dial .on_and.soft"), "transform") == "translate(49.5 -49.5)"
  })
}

test "a new number keeps a link and everyone else's count, and a changed and ends the link" {
  play(() => {
    (lola, rocio, pilar) = (joined("lola"), joined("rocio"), joined("pilar", :director))
    a = write_down(lola, "A", "X.o.", ands: ".o..")
    b = write_down(rocio, "B", "o.X.", ands: "...o")
    _ = write_down(lola, "D", "X.o.")
    link_with(pilar, b, a)
    tab = rocio.open_tab("/patterns/{b}/edit")
    tab.type("Count from", "3")
    expect tab.texts(css(".shift")) == ["Starts on beat 1 of your count"]
    expect tab.count(css(".alert")) == 0
    tab.click("Save")
    expect outline(lola) == ["AB?"]

    expect numbers_of(tab, "B") == "3 4 1 2"
    expect tab.texts(css(".shift")) == ["Starts on beat 1 of this count"]
    for path in ["/", "/matches", "/patterns/{a}"] {
      tab.visit(path)
      expect numbers_of(tab, "A") == "1 2 3 4" and numbers_of(tab, "B") == "1 2 3 4"
      expect tab.texts(css("[aria-label='The beats of B'] .start .count")) == ["3"]
    }

    tab.visit("/patterns/{b}/edit")
    expect tab.count(css(".alert")) == 0
    for clap in ["soft", "accented"] { tab.click(css(".pad .on_and.plain.{clap}")) }
    expect tab.has_text(css(".alert"), "decision to link it or keep it apart will end")
    tab.click("Save")
    expect outline(lola) == ["B?D"] and lola.send(Server.patterns.one(b)).family_id is none
  })
}

test "moving the start keeps each clap's number, and shortening may reset the count" {
  play(() => {
    tab = joined("lola").open_tab("/new")
    for button in ["Soleá", "Show the ands", "Beat 12&, silent", "Start one beat earlier"] {
      tab.click(button)
    }

    match each(0..3) {
      0 => {}
      1 => tab.reload()
      else => {
        tab.click("Together")
        tab.visit("/new")
      }
    }

    expect numbers_on_pad(tab, ".on_beat") == "12 1 2 3 4 5 6 7 8 9 10 11"
    expect numbers_on_pad(tab, ".accented") == "12 3 6 8 10"
      and numbers_on_pad(tab, ".on_and.soft") == "12&"
    expect tab.value("Count from") == "12" and tab.texts(css(".dial .start")) == ["12"]

    tab.click("One beat fewer")
    expect numbers_on_pad(tab, ".on_beat") == "1 2 3 4 5 6 7 8 9 10 11"
    expect numbers_on_pad(tab, ".accented") == "1 4 7 9 11"
      and numbers_on_pad(tab, ".on_and.soft") == "1&"
    tab.click("One beat more")
    expect tab.value("Count from") == "1"
  })
}

test "a first number stays while it fits, and a traditional pattern starts on 1" {
  play(() => {
    tab = joined("lola").open_tab("/new")
    tab.click("Tangos")
    expect tab.texts(css(".first-number option")) == ["1", "2", "3", "4"]
    tab.type("Count from", "3")
    tab.click("One beat fewer")
    expect numbers_on_pad(tab, "") == "3 1 2"
    tab.click("Sevillanas")
    expect numbers_on_pad(tab, "") == "1 2 3 4 5 6"
  })
}
