import test_tabs { css }
import server/scenarios
import ../helpers/accounts { joined, signed_in }
import ../helpers/book { write_down }
import ../helpers/matches { Troupe, link_with, reopen, set_apart, troupe }
import ../main { play }

with scenarios, test_tabs

test "a pattern's page shows each beat, and credits its teacher and its contributor" {
  play(() => {
    _ = write_down(joined("lola"), "Soleá de Triana", "o.XooX")
    tab = joined("rocio").open_tab("/")
    tab.click("Soleá de Triana")
    expect tab.is_visible("Soleá · 6 beats")
    expect tab.texts(css(".credits dd")) == ["Manuela", "lola", "Mar 1, 2027"]
    expect tab.texts(css(".strip li"))
      == ["1 soft", "2 silent", "3 accented", "4 soft", "5 soft", "6 accented"]
    expect tab.texts(css(".strip li:has(.mark.accented) .count")) == ["3", "6"]
    expect tab.is_visible("Nothing else in the book is this cycle, from any beat.")
  })
}

test "the dial is a clock, with the last beat at the top" {
  play(() => {
    lola = joined("lola")
    tab = lola.open_tab("/patterns/{write_down(lola, "Tangos", "Xo.X")}")
    expect tab.attribute(css(".dial polygon"), "points") == "70.0,-0.0 -0.0,-70.0"
    expect tab.attribute(css(".dial .soft"), "cy") == "70.0"
    expect tab.attribute(css(".dial .silent"), "cx") == "-70.0"
  })
}

test "a link to a pattern that's gone says so" {
  play(() => {
    tab = joined("lola").open_tab("/patterns/gone")
    expect tab.is_visible("That pattern isn't in the book any more.")
  })
}

test "a pattern's page lines the other counts up under its own, and says how each stands" {
  play(() => {
    Troupe { lola, pilar, a, b, c, .. } = troupe()
    link_with(pilar, b, a)
    set_apart(pilar, c, "It's a remate")
    _ = write_down(lola, "D", "oo.X")

    tab = lola.open_tab("/patterns/{b}")
    expect tab.texts(css(".entry h3")) == ["B", "A", "C", "D"]
    expect tab.texts(css(".entry .badge")) == ["Variant", "Kept apart", "Waiting for the director"]
    expect tab.texts(css(".shift")) == [
      "Starts on beat 4 of this count",
      "Starts on beat 3 of this count",
      "Starts on the same beat as this count",
    ]
    expect tab.texts(css(".entry .accented .count")) == ["4", "1", "2", "4"]
    expect tab.texts(css(".decision"))
      == ["Linked by pilar on Mar 1, 2027", "Kept apart by pilar on Mar 1, 2027: It's a remate"]

    // From C's side, the link between A and B explains nothing.
    tab.visit("/patterns/{c}")
    expect tab.texts(css(".decision"))
      == List.filled(2, Text("Kept apart by pilar on Mar 1, 2027: It's a remate"))
  })
}

test "a decision that was taken back isn't shown again when the same one is made later" {
  play(() => {
    Troupe { lola, pilar, a, b, .. } = troupe()
    link_with(pilar, b, a, "They're both Manuela's")
    reopen(pilar, a)
    link_with(signed_in("admin"), a, b, "They're both from Triana")
    expect lola.open_tab(each("/patterns/{a}", "/patterns/{b}", "/matches")).texts(css(".decision"))
      == ["Linked by Admin on Mar 1, 2027: They're both from Triana"]
  })
}
