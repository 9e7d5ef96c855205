// What she hasn't saved yet stays on her device, until she saves or cancels it.
import test_tabs { BrowserTab, css, open_tab }
import server/scenarios { becomes_true, wait }
import ../../share/cycle
import ../helpers/accounts { id_of, joined, sign_in_by_form, signed_in }
import ../helpers/book { write_down }
import ../helpers/form { fill_in, marks_on_pad }
import ../main { play }
import ../patterns
import ../people

with scenarios, test_tabs

// Each of these leaves the screen and comes back to it, without a word about the form.
fn go_and_return(tab: BrowserTab) {
  path = tab.address()
  match each(0..3) {
    0 => tab.reload()
    1 => {
      tab.click(css(".known h3 a"))
      tab.back()
    }
    else => {
      tab.click("Together")
      tab.visit(path)
    }
  }
}

test "the beats that she has marked are still there when she comes back to a new pattern" {
  play(() => {
    lola = joined("lola")
    _ = write_down(lola, "Tangos", ".oXo")
    tab = lola.open_tab("/new")
    tab.click("Tangos")
    tab.click("Start one beat later")
    fill_in(tab, "From the two")
    go_and_return(tab)
    expect tab.texts(css(".pad .accented .count")) == ["3"]

    tab.click("Add to the book")
    saved = lola.send(Server.patterns.list())[1].details
    expect (saved.name, saved.teacher, saved.palo) == ("From the two", "La Tati", :tangos)
    expect saved.beats == cycle.of("oXo.") and saved.first_number == 2
  })
}

test "so is a change that she hasn't saved yet" {
  play(() => {
    lola = joined("lola")
    (id, _) = (write_down(lola, "Tangos", ".oXo"), write_down(lola, "Tientos", "ooXo"))
    tab = lola.open_tab("/patterns/{id}/edit")
    tab.click("Beat 1, silent")
    go_and_return(tab)
    tab.click("Save")
    expect lola.send(Server.patterns.own(id)).beats == cycle.of("ooXo")
  })
}

test "if the reply to a change is lost and she reloads, she's told that it was saved" {
  play(() => {
    lola = joined("lola")
    tab = lola.open_tab("/patterns/{write_down(lola, "Tangos", ".oXo")}/edit")
    tab.click("Start one beat later")
    tab.set_network(:lost_reply(1_000), only: "/_calls/patterns/update")
    tab.click("Save")
    tab.reload()
    tab.set_network(:ok)
    wait(30s)
    expect tab.has_text(css("body"), "The form that you sent before this page loaded was saved.")
    expect tab.texts(css(".pad .count")) == ["2", "3", "4", "1"]
  })
}

test "a form starts afresh once she has saved it or canceled it" {
  play(() => {
    tab = joined("lola").open_tab("/new")
    tab.click("Tangos")
    fill_in(tab, "Tangos de Triana")
    tab.click(each("Add to the book", "Cancel"))
    tab.visit("/new")
    expect tab.count(css(".pad .silent.plain")) == 12 and tab.value("Name") == ""
  })
}

test "a change that she has canceled doesn't come back" {
  play(() => {
    lola = joined("lola")
    tab = lola.open_tab("/patterns/{write_down(lola, "Tangos", ".oXo")}/edit")
    tab.click("Beat 1, silent")
    tab.click("Cancel")
    tab.click("Change")
    expect tab.texts(css(".pad .soft .count")) == ["2", "4"]
  })
}

test "her unsaved pattern waits for her through a sign-out, and isn't shown to the next member" {
  play(() => {
    _ = (joined("lola"), joined("rocio"))
    tab = open_tab("/new")
    sign_in_by_form(tab, "lola", "a-password")
    tab.click("Tangos")
    tab.type("Name", "Tangos de Triana")
    for (member, marks, name) in [
      ("rocio", "............", ""),
      ("lola", ".oXo", "Tangos de Triana"),
    ] {
      tab.click("Your account")
      tab.click("Sign out")
      sign_in_by_form(tab, member, "a-password")
      tab.click("Write down a pattern")
      expect marks_on_pad(tab) == marks and tab.value("Name") == name
    }
  })
}

test "a session that ends hides her form, which is as she left it once she has signed in" {
  play(() => {
    (tab, admin) = (joined("lola").open_tab("/new"), signed_in("admin"))
    tab.click("Tangos")
    fill_in(tab, "Tangos de Triana")
    for is_disabled in [true, false] {
      admin.send(Server.people.set_disabled(id_of(admin, "lola"), is_disabled))
    }

    expect becomes_true(15s, () => tab.is_visible("Your session has ended."))
    for hidden in ["Book", "Write down a pattern", "Tangos", "La Tati"] {
      expect not tab.screen().contains(hidden)
    }

    sign_in_by_form(tab, "lola", "a-password")
    expect marks_on_pad(tab) == ".oXo" and tab.value("Name") == "Tangos de Triana"
    expect tab.value("Who taught you?") == "La Tati"
    tab.click("Add to the book")
    expect admin.send(Server.patterns.list()).map(it => it.details.name) == ["Tangos de Triana"]
  })
}
