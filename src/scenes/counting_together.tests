// Laying patterns together when they aren't counted from 1.
import test_tabs { css, role }
import server/scenarios { becomes_true, wait }
import ../helpers/accounts { joined }
import ../helpers/book { revise, write_down }
import ../helpers/together { Voice, column, findings, open_together }
import ../main { play }

with scenarios, test_tabs

const solea = Voice("ooXooXoXoXoX")
const solea_from_12 = Voice("XooXooXoXoXo", first_number: 12)

test "two patterns open with their 1s together, and the lists begin at the first's first beat" {
  play(() => {
    (first, second, entrance, total, shared) = each(
      (solea, solea_from_12, 12, "5", "On 3, 6, 8, 10, 12"),
      (solea_from_12, solea, 1, "5", "On 12, 3, 6, 8, 10"),
      (solea, Voice("XooXoooXXoXo", first_number: 12), 12, "4", "On 3, 8, 10, 12"),
      (solea_from_12, Voice("X..X..X."), 1, "3", "On 12, 15, 20"),
    )
    tab = open_together(first, second)
    expect tab.is_visible("The second comes in on beat {entrance}")
    expect findings(tab) == [total, shared, "0", "None"]
    expect tab.texts(css(".starts tbody tr:has([aria-pressed=true]) > *"))
      == ["Beat {entrance}", total, "0"]
  })
}

test "places run from the first 1 through the whole span, on the score and on the dial" {
  play(() => {
    tab = open_together(solea_from_12, Voice("X..X..X."))
    places = List.filled_by(24, i => if i == 0 { Text("24") } else { "{i}" })
    expect tab.texts(css(".score .place")) == places and tab.texts(css(".dial text")) == places
    expect tab.attribute(css(".dial .start"), "y") == "-90"
    expect tab.texts(css(".score .first-voice .count"))[..3] == ["12", "1", "2"]
    expect tab.texts(css(".score .second-voice .count"))[..3] == ["8", "1", "2"]
    expect tab.texts(css(".score li:has(.second-voice .start) .place")) == ["1", "9", "17"]

    tab.click("Listen")
    wait(200ms)
    expect tab.texts(css(".sounding .place")) == ["24"]
  })
}

test "the second comes in on a place from 1 to its own length, however it's moved" {
  play(() => {
    // The places read 10, 11, 12, 1 … 9, and the first's accents are on 10, 2 and 6.
    tab = open_together(Voice("X...", first_number: 2), Voice("Xo....", first_number: 5))
    expect tab.is_visible("The second comes in on beat 5") and findings(tab)[0] == "0"
    expect tab.texts(css(".score .second-voice .count"))[..4] == ["4", "5", "6", "1"]
    expect column(tab, 1) == "Beat 1 Beat 2 Beat 3 Beat 4 Beat 5 Beat 6"
    expect column(tab, 2) == "0 1 0 1 0 1"

    for (button, entrance, shared) in [
      ("Come in later", "6", "On 6"),
      ("Come in later", "1", "None"),
      ("Beat 4", "4", "On 10"),
      ("Half a beat later", "4&", "None"),
    ] {
      tab.click(button)
      tab.reload()
      expect tab.is_visible("The second comes in on beat {entrance}") and findings(tab)[1] == shared
    }

    tab.type("Second pattern", "contra")
    tab.click(role(:option))
    expect tab.is_visible("The second comes in on beat 5")
  })
}

test "two counts of one cycle line up, though their numbers then differ" {
  play(() => {
    tab = open_together(Voice("Xoo.", first_number: 3), Voice("oo.X"))
    tab.click("Line them up")
    expect tab.is_visible("The second comes in on beat 4")
    expect findings(tab) == ["1", "On 3", "1", "On 2"]
  })
}

test "renumbering a pattern moves no clap in an address that has a start" {
  play(() => {
    lola = joined("lola")
    (base, contra) = (write_down(lola, "Base", "X.oX.."), write_down(lola, "Contra", "X.X.o."))
    revise(lola, contra, first_number: 4)
    tab = lola.open_tab("/together?first={base}&second={contra}&delay=1")
    expect tab.is_visible("The second comes in on beat 2")
    expect findings(tab) == ["1", "On 4", "1", "On 5"]

    revise(lola, base, first_number: 6)
    expect becomes_true(15s, () => findings(tab) == ["1", "On 3", "1", "On 4"])
  })
}
