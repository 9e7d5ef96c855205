// What fits on a phone. These run in Chromium, since they need a layout.
import test_tabs { BrowserTab, css }
import server/scenarios { TestClient }
import ../helpers/accounts { joined }
import ../helpers/book { write_down }
import ../helpers/form { correction_box, teacher_field }
import ../main { play }

with scenarios, test_tabs

const width = 390

fn open_on_a_phone(member: TestClient, path: Str) -> BrowserTab {
  tab = member.open_tab(path)
  tab.resize(width, 800)
  tab
}

// Each of these is on the screen, from side to side, and clear of the next.
fn expect_legible(tab: BrowserTab, selector: Str, count: Int) {
  boxes = tab.bounding_boxes(css(selector))
  expect boxes.size == count and not tab.overflows_horizontally(css("html"))
  expect boxes.all(box => 0.0 <= box.x and box.x + box.width <= F64(width))
  for i in 1..count { expect not boxes[i - 1].overlaps(boxes[i]) }
}

test "the figures are above the dial, and in the first screenful" {
  play(() => {
    lola = joined("lola")
    id = write_down(lola, "Soleá", "ooXooXoXoXoX", ands: "o.o.o.o.o.o.")
    tab = open_on_a_phone(lola, "/together?first={id}&second={id}")
    figures = tab.bounding_box(css(".findings"))
    expect figures.y + figures.height <= tab.bounding_box(css(".dial")).y
    expect figures.y + figures.height <= tab.bounding_box(css("header nav")).y
    expect_legible(tab, ".starts thead th", 4)
  })
}

test "32 beats with all 64 claps can be written, read and laid against 31" {
  set_time_limit(2m)
  play(() => {
    lola = joined("lola")
    full = write_down(lola, "Full", "Xo".repeat(16), ands: "oX".repeat(16))
    tab = open_on_a_phone(lola, "/patterns/{full}/edit")
    expect_legible(tab, ".pad .plain:not(.silent) .count", 64)
    tab.click("Beat 32, soft")
    tab.click("Save")
    expect_legible(tab, ".strip li:not(.silent) .count", 64)
    expect tab.count(css(".strip li.accented")) == 33

    tab.visit("/together?first={full}&second={write_down(lola, "Odd", "X".repeat(31))}")
    for row in [".place", ".first-voice .count", ".second-voice .count"] {
      expect_legible(tab, ".score {row}", 2 * 32 * 31)
    }
  })
}

test "the offer to correct the longest name fits under the teacher, and so does its message" {
  play(() => {
    lola = joined("lola")
    ids = List.filled_by(2, _ => write_down(lola, "Tangos", ".XXX", teacher: "W".repeat(80)))
    tab = open_on_a_phone(lola, "/patterns/{ids[0]}/edit")
    tab.type(teacher_field, "M".repeat(80))
    expect_legible(tab, "label:has({correction_box})", 1)
    (field, tick) = (tab.bounding_box(teacher_field), tab.bounding_box(css(correction_box)))
    expect field.y + field.height <= tick.y and tick.width == tick.height

    tab.click(css(correction_box))
    tab.click("Save")
    expect tab.is_visible("The teacher is now “{"M".repeat(80)}” on 2 patterns")
    message = tab.bounding_box(css("[data-kind]"))
    expect 0.0 <= message.x and message.x + message.width <= F64(width)
    expect not tab.overflows_horizontally(css("[data-kind]"))
  })
}
