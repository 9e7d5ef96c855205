// The director's next decision is stopped once if someone else has changed Matches.
import test_tabs { BrowserTab, css }
import server/scenarios { TestClient, becomes_true, wait }
import ../account { joined }
import ../decisions { outline }
import ../main { play }
import ../patterns { take_out, write_down }
import ../people { invited }

with scenarios, test_tabs

const soleas = "Soleá?Soleá de Rocío"
const guajiras = "Guajira?Guajira de Rocío"

data Members { lola: TestClient, rocio: TestClient, carmen: TestClient }

// The soleás wait for Carmen, the director. Lola's guajira is older, and matches nothing yet.
fn with_soleas_waiting() -> Members {
  (lola, rocio, (carmen, _)) = (joined("lola"), joined("rocio"), invited("carmen", :director))
  _ = (write_down(lola, "Guajira", "XooXooXoXoXX"), write_down(lola, "Soleá", "ooXooXoXoXoX"))
  _ = write_down(rocio, "Soleá de Rocío", "XooXooXoXoXo")
  Members { lola, rocio, carmen }
}

fn add_guajira(rocio: TestClient) -> Text { write_down(rocio, "Guajira de Rocío", "XXooXooXoXoX") }

fn is_told_to_look_again(tab: BrowserTab) -> Bool {
  tab.screen().contains("Look again, and then decide.")
}

test "a new card stops her next press once, on either card, however soon and however it's made" {
  set_time_limit(2m)
  play(() => {
    Members { rocio, carmen, .. } = with_soleas_waiting()
    tab = carmen.open_tab("/matches")
    tab.resize(1280, 1200)
    tab.type("Reason for Soleá de Rocío", "Hers is slower")
    (name, is_linking, is_touch) = (each("Guajira", "Soleá"), each(false, true), each(false, true))
    button = if is_linking { "Link with “{name}”" } else { "Keep apart" }
    if not is_touch { tab.hover("{button.replace(name, "Soleá")}: Soleá de Rocío") }

    _ = add_guajira(rocio)
    expect becomes_true(1s, () => tab.count(css("article")) == 2)
    wait(each(100ms, 5s))

    target = "{button}: {name} de Rocío"
    if is_touch { tab.tap(target) } else { tab.click(target) }
    expect outline(carmen) == [guajiras, soleas] and is_told_to_look_again(tab)
    expect tab.value("Reason for Soleá de Rocío") == "Hers is slower"

    wait(1s)
    if is_touch { tab.tap(target) } else { tab.click(target) }
    decided = "{name}{if is_linking { "" } else { "|" }}{name} de Rocío?"
    expect outline(carmen) == if name == "Soleá" { [guajiras, decided] } else { [decided, soleas] }
    expect not is_told_to_look_again(tab)
  })
}

test "neither her own decisions nor a pattern that matches nothing stop her" {
  play(() => {
    Members { lola, rocio, carmen } = with_soleas_waiting()
    _ = add_guajira(rocio)
    tab = carmen.open_tab("/matches")
    _ = write_down(lola, "Tangos", ".XXX")
    wait(5s)
    tab.click("Keep apart: Guajira de Rocío")
    tab.click("Link with “Soleá”: Soleá de Rocío")
    expect outline(carmen) == ["Guajira|Guajira de Rocío?", "SoleáSoleá de Rocío?"]
  })
}

test "a card that goes stops her first press on another, and not her second" {
  play(() => {
    Members { rocio, carmen, .. } = with_soleas_waiting()
    guajira = add_guajira(rocio)
    tab = carmen.open_tab("/matches")
    take_out(rocio, guajira)
    wait(5s)
    tab.click("Keep apart: Soleá de Rocío")
    expect outline(carmen) == [soleas] and is_told_to_look_again(tab)
    tab.click("Keep apart: Soleá de Rocío")
    expect outline(carmen) == ["Soleá|Soleá de Rocío?"]
  })
}
