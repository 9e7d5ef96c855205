// These follow the beat that's marked as sounding. test/listening.py checks the sound itself.
import test_tabs { BrowserTab, css }
import server/scenarios { wait }
import ../helpers/accounts { joined }
import ../helpers/book { write_down }
import ../main { play }

with scenarios, test_tabs

fn sounding(tab: BrowserTab) -> Text { tab.texts(css(".sounding .count")).join(" ") }

test "a pattern goes round at its own tempo, and then at the slider's, until it's stopped" {
  play(() => {
    lola = joined("lola")
    tab = lola.open_tab("/patterns/{write_down(lola, "Tangos", ".oXo")}")
    tab.click("Listen")
    wait(200ms)
    for expected in ["1", "2", "3", "4", "1"] {
      expect sounding(tab) == expected
      wait(400ms)
    }

    tab.click("Stop")
    expect sounding(tab) == ""
    tab.type("Tempo", "60")
    tab.click("Listen")
    wait(2500ms)
    expect sounding(tab) == "3"
  })
}

test "two patterns keep playing when the second is moved" {
  play(() => {
    lola = joined("lola")
    (base, contra) = (write_down(lola, "Base", "X.o."), write_down(lola, "Contra", "Xoo"))
    tab = lola.open_tab("/together?first={base}&second={contra}")
    tab.click("Listen")
    wait(1800ms)
    expect sounding(tab) == "1 2"
    tab.click("Come in later")
    wait(400ms)
    expect sounding(tab) == "2 2"
  })
}

test "a pattern that's shortened while it plays goes round its new length" {
  play(() => {
    tab = joined("lola").open_tab("/new")
    tab.click("Soleá")
    tab.click("Listen")
    wait(5s)
    tab.click("Tangos")
    wait(1s)
    var heard = Set<Text>()
    for _ in 0..8 {
      heard.add(sounding(tab))
      wait(400ms)
    }

    expect heard == Set.of(["1", "2", "3", "4"])
  })
}
