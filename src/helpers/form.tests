// Filling in a pattern's form, and reading it back.
import test_tabs { BrowserTab, css }
import server/scenarios { TestClient }
import ../../share/cycle { Clap }

pub const teacher_field = "Who taught you?"
pub const correction_box = "[name=also_correct]"

pub fn fill_in(tab: BrowserTab, name: Str) {
  tab.type("Name", name)
  tab.type(teacher_field, "La Tati")
}

// Each beat, and each and that's shown, with its number, as in "12& soft".
pub fn claps_on_pad(tab: BrowserTab) -> List<Text> {
  List.filled_by(tab.count(css(".pad > *")), i => {
    tab.name_of(css(".pad > :nth-child({i + 1})")).replace("Beat ", "").replace(",", "")
  })
}

// The same without their numbers, as in "X.o".
pub fn marks_on_pad(tab: BrowserTab) -> Text {
  claps =
    claps_on_pad(tab).map(name => Clap.all.first_where(it => name.ends_with(it.label)) else never)
  claps.map(clap => "{clap.mark}").join("")
}

// The numbers of those that have these classes, such as ".on_and.soft".
pub fn numbers_on_pad(tab: BrowserTab, classes: Str) -> Text {
  tab.texts(css(".pad .plain{classes} .count")).join(" ")
}

// Opens a pattern's form, changes its teacher, and ticks the box.
pub fn ticked_form(member: TestClient, id: Str, teacher: Str = "La Tati") -> BrowserTab {
  tab = member.open_tab("/patterns/{id}/edit")
  tab.type(teacher_field, teacher)
  tab.press("escape")  // This closes any suggestions.
  tab.click(css(correction_box))
  tab
}

pub fn offers(tab: BrowserTab) -> List<Text> { tab.texts(css("label:has({correction_box})")) }
