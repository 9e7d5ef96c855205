// Laying patterns together when there are claps between the beats.
import test_tabs { css, role }
import server/scenarios
import ../helpers/together { Voice, column, findings, open_together }
import ../main { play }

with scenarios, test_tabs

test "accents are shared on ands too, and the unfilled ands have a figure of their own" {
  play(() => {
    tab = open_together(Voice("X.o.", ands: ".X.."), Voice("X...", ands: ".Xo."))
    expect tab.texts(css(".findings dt"))
      == ["Shared accents", "Beats that nobody fills", "Ands that nobody fills"]
    expect findings(tab) == ["2", "On 1, 2&", "2", "On 2, 4", "2", "On 1&, 4&"]
    expect tab.texts(css(".score .shared_accent .first-voice .count")) == ["1", "2&"]
    expect tab.texts(css(".score .gap .first-voice .count")) == ["1&", "2", "4", "4&"]
    expect tab.texts(css(".score .second-voice:has(.soft) .count")) == ["3&"]
    expect tab.count(css(".dial .shared_accent")) == 2 and tab.count(css(".dial .gap")) == 2
    expect (column(tab, 2), column(tab, 3), column(tab, 4)) == ("2 0 0 0", "2 1 2 1", "2 1 1 2")
  })
}

test "with no clap on an and, there's no third figure" {
  play(() => {
    tab = open_together(Voice("X.o."), Voice("Xo.."))
    expect findings(tab) == ["1", "On 1", "1", "On 4"]
    expect tab.count(css(".on_and")) == 0 and tab.count(css(".starts thead th")) == 3
  })
}

test "half a beat later moves all of the second's claps, and the address remembers it" {
  play(() => {
    tab = open_together(Voice("X.o.", ands: ".X.."), Voice("X...", ands: ".Xo."))
    tab.click("Half a beat later")
    expect tab.is_visible("The second comes in on beat 1&")
    expect findings(tab) == ["0", "None", "1", "On 2", "2", "On 3&, 4&"]
    expect tab.texts(css(".score .second-voice .count")).join(" ") == "4& 1 1& 2 2& 3 3& 4"
    expect tab.texts(css(".score li:has(.second-voice .accented) .first-voice .count"))
      == ["1&", "3"]

    tab.click("Come in later")
    tab.reload()
    expect tab.is_visible("The second comes in on beat 2&") and tab.is_checked("Half a beat later")
    expect findings(tab) == ["1", "On 2&", "1", "On 2", "3", "On 1&, 3&, 4&"]
    expect tab.texts(css(".starts tbody tr:has([aria-pressed=true]) > *"))
      == ["Beat 2&", "1", "1", "3"]

    tab.click("Beat 4&")
    tab.click("Come in earlier")
    expect tab.is_visible("The second comes in on beat 3&")
  })
}

test "lining them up, or picking a pattern, takes the half away" {
  play(() => {
    tab = open_together(Voice("X.o."), Voice("X.o."))
    tab.click("Half a beat later")
    expect findings(tab) == ["0", "None", "2", "On 2, 4", "2", "On 2&, 4&"]
    tab.click("Unfilled ands")
    if each(true, false) {
      tab.click("Line them up")
    } else {
      tab.type(each("First pattern", "Second pattern"), "base")
      tab.click(role(:option))
    }

    expect findings(tab) == ["1", "On 1", "2", "On 2, 4"]
      and not tab.is_checked("Half a beat later")
    expect column(tab, 1) == "Beat 1 Beat 2 Beat 3 Beat 4"
      and tab.count(css(".starts thead th")) == 3
  })
}

test "the third figure goes by the claps as they're laid, and a half is never a match" {
  play(() => {
    tab = open_together(Voice("X.o."), Voice("....", ands: ".o.X"))
    expect findings(tab).size == 6
    tab.click("Half a beat later")
    expect findings(tab) == ["1", "On 1", "2", "On 2, 4"]
      and tab.count(css(".starts thead th")) == 3
    expect tab.texts(css(".score .second-voice:has(.accented) .count")) == ["4&"]
    expect tab.texts(css(".score .second-voice .start")) == ["1"]
    expect tab.count(css(".same-cycle")) == 0
  })
}
