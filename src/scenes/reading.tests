import test_tabs { css }
import server/scenarios
import ../account { joined }
import ../main { play }
import ../patterns { write_down }

with scenarios, test_tabs

test "a pattern's page shows each beat, and credits its teacher and its contributor" {
  play(() => {
    _ = write_down(joined("lola"), "Soleá de Triana", "o.XooX")
    tab = joined("rocio").open_tab("/")
    tab.click("Soleá de Triana")
    expect tab.is_visible("Soleá · 6 beats")
    expect tab.texts(css(".credits dd")) == ["Manuela", "lola", "Mar 1, 2027"]
    expect tab.texts(css(".strip li"))
      == ["1 soft", "2 silent", "3 accented", "4 soft", "5 soft", "6 accented"]
    expect tab.texts(css(".strip li:has(.mark.accented) .count")) == ["3", "6"]
  })
}

test "the dial is a clock, with the last beat at the top" {
  play(() => {
    lola = joined("lola")
    tab = lola.open_tab("/patterns/{write_down(lola, "Tangos", "Xo.X")}")
    expect tab.attribute(css(".dial polygon"), "points") == "70.0,-0.0 -0.0,-70.0"
    expect tab.attribute(css(".dial .soft"), "cy") == "70.0"
    expect tab.attribute(css(".dial .silent"), "cx") == "-70.0"
  })
}

test "a link to a pattern that's gone says so" {
  play(() => {
    tab = joined("lola").open_tab("/patterns/gone")
    expect tab.is_visible("That pattern isn't in the book any more.")
  })
}
