// Laying patterns together when there are claps between the beats.
import test_tabs { BrowserTab, css }
import server/scenarios
import ../account { joined }
import ../main { play }
import ../patterns { write_down }
import ./together { column, findings }

with scenarios, test_tabs

// Each pattern is its beats and its ands.
fn open_together(first: (Str, Str), second: (Str, Str)) -> BrowserTab {
  lola = joined("lola")
  above = write_down(lola, "Base", first.0, ands: first.1)
  below = write_down(lola, "Contra", second.0, ands: second.1)
  lola.open_tab("/together?first={above}&second={below}")
}

test "accents are shared on ands too, and the unfilled ands have a figure of their own" {
  play(() => {
    tab = open_together(("X.o.", ".X.."), ("X...", ".Xo."))
    expect tab.texts(css(".findings dt"))
      == ["Shared accents", "Beats that nobody fills", "Ands that nobody fills"]
    expect findings(tab) == ["2", "On 1, 2&", "2", "On 2, 4", "2", "On 1&, 4&"]
    expect tab.texts(css(".score .shared_accent .first-voice .count")) == ["1", "2&"]
    expect tab.texts(css(".score .gap .first-voice .count")) == ["1&", "2", "4", "4&"]
    expect tab.texts(css(".score .second-voice:has(.soft) .count")) == ["3&"]
    expect tab.count(css(".dial .shared_accent")) == 2 and tab.count(css(".dial .gap")) == 2
    expect (column(tab, 2), column(tab, 3), column(tab, 4)) == ("2 0 0 0", "2 1 2 1", "2 1 1 2")
  })
}

test "with no clap on an and, there's no third figure" {
  play(() => {
    tab = open_together(("X.o.", "...."), ("Xo..", "...."))
    expect findings(tab) == ["1", "On 1", "1", "On 4"]
    expect tab.count(css(".on_and")) == 0 and tab.count(css(".starts thead th")) == 3
  })
}
