// The name of a teacher, a pattern or a member has to show.
import calls { Edit }
import test_tabs { css }
import server/scenarios
import ../account
import ../helpers/accounts { joined, signed_in }
import ../helpers/book { details_of, edit_of, write_down }
import ../main { play }
import ../patterns
import ../people

with scenarios

const invisible_names = ["\u{ad}", "\u{3164}", "\u{ad} \u{3164}"]

test "a pattern's form refuses a name or a teacher that doesn't show, and says why" with test_tabs {
  play(() => {
    lola = joined("lola")
    id = write_down(lola, "Tangos", ".oXo")
    (path, button) = each((Text("/new"), "Add to the book"), ("/patterns/{id}/edit", "Save"))
    (field, why) = each(
      ("Who taught you?", "Say who taught you, in up to 80 characters."),
      ("Name", "Name the pattern, in up to 80 characters."),
    )

    tab = lola.open_tab(path)
    tab.click("Beat 1, silent")
    tab.type("Name", "Palmas")
    tab.type("Who taught you?", "La Tati")
    for name in invisible_names {
      tab.type(field, name)
      tab.click(button)
      expect tab.texts(css(".field-error")) == [why] and tab.is_focused(field)
      expect lola.send(Server.patterns.list()).map(it => it.details)
        == [details_of("Tangos", ".oXo")]
    }

    tab.type(field, "La Niña")
    tab.click(button)
    expect tab.is_visible("La Niña") and tab.is_visible("Taught by")
  })
}

test "a member's new name has to show, and so does the name on an invitation" with test_tabs {
  play(() => {
    admin = signed_in("admin")
    (path, field, button, place) = each(
      ("/account", "Your name in the book", "Save name", ".form-error"),
      ("/people", "Their name", "Invite", ".field-error"),
    )

    tab = admin.open_tab(path)
    if path == "/people" { tab.type("Their email", "x@example.com") }
    for name in invisible_names {
      tab.type(field, name)
      tab.click(button)
      expect tab.texts(css(place)) == ["Enter a name of up to 100 characters."]
      if path == "/people" { expect tab.is_focused(field) }
      expect admin.send(Server.people.list()).map(it => it.name) == ["Admin"]
    }
  })
}

test "a name with anything else in it is saved as it was typed" {
  play(() => {
    admin = signed_in("admin")
    name: Text = each("La Niña", "小島", "Manu\u{ad}ela", "\u{3164} - ")
    details = details_of(name, "Xo", name)
    _ = admin.send(Server.patterns.add(details))
    id = write_down(admin, "Tangos", "Xo")
    _ = admin.send(Server.patterns.update(id, edit_of(details_of("Tangos", "Xo"), details)))
    expect admin.send(Server.patterns.list()).map(it => it.details) == [details, details]

    _ = admin.send(Server.account.rename(Edit.of("Admin", name)))
    admin.send(Server.people.invite(name, "x@example.com", :member))
    expect admin.send(Server.people.list()).map(it => it.name) == [name, name]
  })
}
