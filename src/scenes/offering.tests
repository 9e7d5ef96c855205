// The offer to correct a teacher, while the suggestions are open. These run in Chromium, since they
// need a layout.
import test_tabs { BrowserTab, css }
import server/scenarios { TestClient }
import ../account { joined }
import ../main { play }
import ../patterns { details_of, teachers }
import ./correcting { box, offers, teacher_field }

with scenarios, test_tabs

fn credit(member: TestClient, teacher: Str) -> Text {
  member.send(Server.patterns.add(details_of("Tangos", ".XXX", teacher)))
}

fn is_offer_under(tab: BrowserTab, selector: Str) -> Bool {
  tab.bounding_box(css("label:has({box})")).overlaps(tab.bounding_box(css(selector)))
}

test "she can read and tick the offer while the slip, or another teacher, is suggested" {
  play(() => {
    lola = joined("lola")
    ids = List.filled_by(3, _ => credit(lola, "Tomas"))
    _ = credit(joined("rocio"), "Manuela")
    tab = lola.open_tab("/patterns/{ids[0]}/edit")
    tab.resize(each(1280, 390), 800)
    for (typed, suggested) in [("Manu", "Manuela"), ("Tomás", "Tomas")] {
      tab.type(teacher_field, typed)
      expect tab.texts(css("[role=option]")) == [Text(suggested)]
      expect offers(tab) == ["Also correct 2 other patterns that credit “Tomas”"]
      expect not is_offer_under(tab, ".floating-panel")
    }

    tab.click(css(box))
    expect tab.is_checked(css(box)) and tab.value(teacher_field) == "Tomás"
    tab.click("Save")
    expect tab.is_visible("The teacher is now “Tomás” on 3 patterns")
    expect teachers(lola) == ["Tomás", "Tomás", "Tomás", "Manuela"]
  })
}
