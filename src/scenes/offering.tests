// The offer to correct a teacher, while the suggestions are open. These run in Chromium, since they
// need a layout.
import test_tabs { BrowserTab, css }
import server/scenarios
import ../helpers/accounts { joined }
import ../helpers/book { teachers, write_down }
import ../helpers/form { correction_box, offers, teacher_field }
import ../main { play }

with scenarios, test_tabs

fn is_offer_under(tab: BrowserTab, selector: Str) -> Bool {
  tab.bounding_box(css("label:has({correction_box})")).overlaps(tab.bounding_box(css(selector)))
}

test "she can read and tick the offer while the slip, or another teacher, is suggested" {
  play(() => {
    lola = joined("lola")
    ids = List.filled_by(3, _ => write_down(lola, "Tangos", ".XXX", teacher: "Tomas"))
    _ = write_down(joined("rocio"), "Tangos", ".XXX", teacher: "Manuela")
    tab = lola.open_tab("/patterns/{ids[0]}/edit")
    tab.resize(each(1280, 390), 800)
    for (typed, suggested) in [("Manu", "Manuela"), ("Tomás", "Tomas")] {
      tab.type(teacher_field, typed)
      expect tab.texts(css("[role=option]")) == [Text(suggested)]
      expect offers(tab) == ["Also correct 2 other patterns that credit “Tomas”"]
      expect not is_offer_under(tab, ".floating-panel")
    }

    tab.click(css(correction_box))
    expect tab.is_checked(css(correction_box)) and tab.value(teacher_field) == "Tomás"
    tab.click("Save")
    expect tab.is_visible("The teacher is now “Tomás” on 3 patterns")
    expect teachers(lola) == ["Tomás", "Tomás", "Tomás", "Manuela"]
  })
}

test "the keys pick a suggestion without saving the form" {
  play(() => {
    lola = joined("lola")
    id = write_down(lola, "Tangos", ".XXX", teacher: "Tomas")
    _ = write_down(lola, "Tangos", ".XXX", teacher: "Manuela")
    tab = lola.open_tab("/patterns/{id}/edit")
    tab.type(teacher_field, "manu")
    for key in ["down", "enter"] { tab.press(key) }
    expect tab.value(teacher_field) == "Manuela" and teachers(lola) == ["Tomas", "Manuela"]
    tab.press("enter")
    expect teachers(lola) == ["Manuela", "Manuela"]
  })
}

type Height = Int where 360 <= it <= 900

// With the suggestions open, all of the offer is in the window, and nothing is over it or the
// field.
fn expect_offer_in_the_clear(width: Int, height: Int, slip: Str, suggestions: Int, scrolled: Int) {
  lola = joined("lola")
  ids = List.filled_by(2, _ => write_down(lola, "Tangos", ".XXX", teacher: slip))
  for number in 0..suggestions {
    _ = write_down(lola, "Tangos", ".XXX", teacher: "Concha {number}")
  }

  tab = lola.open_tab("/patterns/{ids[0]}/edit")
  tab.resize(width, height)
  tab.scroll_by(css("h1"), 0.0, F64(scrolled))
  tab.type(teacher_field, "Con")
  expect tab.count(css("[role=option]")) == suggestions

  offer = tab.bounding_box(css("label:has({correction_box})"))
  expect 0.0 <= offer.y and offer.y + offer.height <= F64(height)
  for cover in [".floating-panel", ".shell > header", ".shell > header nav"] {
    expect not is_offer_under(tab, cover)
  }

  expect not tab.bounding_box(teacher_field).overlaps(tab.bounding_box(css(".floating-panel")))
  tab.click(css(correction_box))
  expect tab.is_checked(css(correction_box)) and tab.value(teacher_field) == "Con"
}

test "the offer is in the clear on a laptop and a phone, with few suggestions or many" {
  set_time_limit(2m)
  play(() => {
    (width, height) = each((1280, 800), (1280, 520), (390, 800), (390, 420))
    expect_offer_in_the_clear(width, height, each("Tomas", "W".repeat(80)), each(1, 8), 0)
  })
}

test "so it is wherever the field is in the window" (is_phone: Bool, height: Height, scrolled: u8) {
  set_time_limit(2m)
  width = if is_phone { 390 } else { 1280 }
  play(() => expect_offer_in_the_clear(width, height, "Tomas", 8, 4 * Int(scrolled)))
}
