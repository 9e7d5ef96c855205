// Laying two patterns together, and reading back the figures.
import test_tabs { BrowserTab, css }
import ./accounts { joined }
import ./book { write_down }

// One of the two patterns.
pub data Voice { marks: Text, ands: Text?, first_number: Int }

pub fn Voice.new(marks: Str, ands: Str? = none, first_number: Int = 1) -> Voice {
  Voice { marks, ands, first_number }
}

// Rocío opens Lola's "Base" and "Contra" together. The address only has a delay if one is given.
pub fn open_together(first: Voice, second: Voice, delay: Int? = none) -> BrowserTab {
  lola = joined("lola")
  [base, contra] = [("Base", first), ("Contra", second)].map(((name, voice)) => {
    write_down(lola, name, voice.marks, ands: voice.ands, first_number: voice.first_number)
  }) else never

  start: Text = if delay is some(beats) { "&delay={beats}" } else { "" }
  joined("rocio").open_tab("/together?first={base}&second={contra}{start}")
}

// The number of shared accents and where they are, and then the same for the unfilled beats and
// ands.
pub fn findings(tab: BrowserTab) -> List<Text> { tab.texts(css(".findings dd")) }

// One column of "Try another start", where the first is 1.
pub fn column(tab: BrowserTab, number: Int) -> Text {
  tab.texts(css(".starts tbody tr > :nth-child({number})")).join(" ")
}
