import test_tabs { css, role }
import server/scenarios { becomes_true }
import ../helpers/accounts { joined }
import ../helpers/book { revise, take_out, write_down }
import ../helpers/together { Voice, column, findings, open_together }
import ../main { play }
import ../patterns

with scenarios, test_tabs

test "a member picks two patterns, and sees their shared accents and the gaps" {
  play(() => {
    lola = joined("lola")
    base = write_down(lola, "Base", "X.oX..")
    _ = write_down(lola, "Contra", "X.X.o.")
    tab = joined("rocio").open_tab("/patterns/{base}")
    tab.click("Lay with another")
    expect tab.value("First pattern") == "Base" and tab.has_text(css(".empty"), "Choose two")
    tab.type("Second pattern", "con")
    tab.click(role(:option))
    expect tab.value("Second pattern") == "Contra"

    expect findings(tab) == ["1", "On 1", "2", "On 2, 6"]
    expect tab.texts(css(".score .shared_accent .first-voice .count")) == ["1"]
    expect tab.texts(css(".score .gap .first-voice .count")) == ["2", "6"]
    expect tab.texts(css(".score .first-voice:has(.accented) .count")) == ["1", "4"]
    expect tab.texts(css(".score .second-voice:has(.accented) .count")) == ["1", "3"]
    expect tab.count(css(".dial .shared_accent")) == 1 and tab.count(css(".dial .gap")) == 2
    expect tab.count(css(".dial .second-voice .silent")) == 3 and tab.count(css(".same-cycle")) == 0
  })
}

test "the dial has the first pattern outside the second, and a spoke through what they share" {
  play(() => {
    tab = open_together(Voice("X.oX.."), Voice("X.X.o."), delay: 0)
    expect tab.attribute(css(".dial > .ring polygon"), "points") == "60.6,-35.0 -60.6,35.0"
    expect tab.attribute(css(".dial .second-voice polygon"), "points") == "40.7,-23.5 0.0,47.0"
    for (name, at) in [("x1", "36.4"), ("y1", "-21.0"), ("x2", "65.0"), ("y2", "-37.5")] {
      expect tab.attribute(css(".dial .shared_accent"), name) == at
    }
  })
}

test "a pattern that's newly picked comes in on the first beat" {
  play(() => {
    tab = open_together(Voice("X.o."), Voice("Xo.."), delay: 2)
    tab.type("Second pattern", "base")
    tab.click(role(:option))
    expect tab.is_visible("The second comes in on beat 1")
  })
}

test "the second pattern can come in on any beat, and the address remembers which" {
  play(() => {
    tab = open_together(Voice("X.oX.."), Voice("X.X.o."), delay: 0)
    tab.click("Come in later")
    tab.reload()
    expect tab.is_visible("The second comes in on beat 2")
    expect findings(tab) == ["1", "On 4", "1", "On 5"]
    expect tab.texts(css(".score .second-voice .count")) == ["6", "1", "2", "3", "4", "5"]

    for _ in 0..2 { tab.click("Come in earlier") }
    expect tab.is_visible("The second comes in on beat 6")
    expect findings(tab) == ["0", "None", "1", "On 5"]
  })
}

test "patterns of different lengths are counted until they come round together" {
  play(() => {
    tab = open_together(Voice("X.o."), Voice("X..o.o"), delay: 0)
    expect tab.is_visible("With 4 beats against 6, they come round together every 12.")
    expect findings(tab) == ["1", "On 1", "2", "On 2, 8"]
    expect tab.texts(css(".score .gap .place")) == ["2", "8"]
    expect tab.texts(css(".score .gap .first-voice .count")) == ["2", "4"]
  })
}

test "two counts of one cycle can be lined up" {
  play(() => {
    tab = open_together(Voice("ooXooXoXoXoX"), Voice("XoXoXooXooXo"), delay: 0)
    tab.click("Line them up")
    expect tab.is_visible("The second comes in on beat 8")
    expect findings(tab) == ["5", "On 3, 6, 8, 10, 12", "0", "None"]
    expect tab.is_visible("These are the same cycle, and from here every beat agrees.")
  })
}

test "an address with a delay that's out of range comes round to a beat" {
  play(() => {
    tab = open_together(Voice("X.o."), Voice("Xo.."), delay: each(-1, 7, Int.max_value()))
    expect tab.is_visible("The second comes in on beat 4")
  })
}

test "the figures follow a contributor's change, and a removed pattern is explained" {
  play(() => {
    lola = joined("lola")
    (base, contra) = (write_down(lola, "Base", "X.X."), write_down(lola, "Contra", "o.o.o.o."))
    tab = joined("rocio").open_tab("/together?first={base}&second={contra}&delay=6")
    revise(lola, contra, marks: "X...")
    expect becomes_true(15s, () => findings(tab) == ["1", "On 3", "2", "On 2, 4"])
    take_out(lola, contra)
    expect becomes_true(15s, () => tab.has_text(css("main"), "isn't in the book any more"))
  })
}

test "every start is listed with its figures, and can be sorted and tried" {
  play(() => {
    tab = open_together(Voice("XX.."), Voice("Xo.."), delay: 0)
    expect column(tab, 1) == "Beat 1 Beat 2 Beat 3 Beat 4"
    expect column(tab, 2) == "1 1 0 0" and column(tab, 3) == "2 1 0 1"

    tab.click("Unfilled beats")
    expect column(tab, 1) == "Beat 3 Beat 2 Beat 4 Beat 1"
    tab.click("Beat 3")
    expect findings(tab) == ["0", "None", "0", "None"]
    expect tab.texts(css(".starts [aria-pressed=true]")) == ["Beat 3"]
  })
}

test "all 32 starts of the longest pattern are listed" {
  play(() => {
    tab = open_together(Voice("X{".".repeat(30)}"), Voice("X{".".repeat(31)}"), delay: 0)
    expect findings(tab)[0] == "1" and findings(tab)[2] == "930"
    expect tab.count(css(".starts tbody button")) == 32
  })
}

test "laying two patterns together changes neither, even for their contributor" {
  play(() => {
    lola = joined("lola")
    (base, contra) = (write_down(lola, "Base", "Xoo."), write_down(lola, "Contra", "o.Xo"))
    as_written = lola.send(Server.patterns.list())
    tab = lola.open_tab("/together?first={base}&second={contra}")
    for button in [
      "Half a beat later", "Come in later", "Line them up", "Come in earlier", "Beat 4",
    ] {
      tab.click(button)
      expect lola.send(Server.patterns.list()) == as_written
    }
  })
}

test "a span of 36 beats has a dial, and one of 40 only has its score" {
  play(() => {
    (first, second, span, unfilled, dials) = each((12, 9, 36, "30", 1), (8, 5, 40, "28", 0))
    tab = open_together(
      Voice("X{".".repeat(first - 1)}"),
      Voice("X{".".repeat(second - 1)}"),
      delay: 0,
    )
    expect tab.is_visible(
      "With {first} beats against {second}, they come round together every {span}."
    )
    expect tab.texts(css(".findings .total")) == [Text("1"), unfilled]
    expect tab.count(css(".dial")) == dials and tab.count(css(".score li")) == span
  })
}
