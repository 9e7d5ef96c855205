import test_tabs { css, open_tab }
import server/scenarios { anonymous, checkpoint, wait }
import ./helpers/accounts { joined, mailed_code, sign_in_by_form }
import ./main { play }
import ./patterns
import ./people
import ./reset

test "signing in takes the right password, which its owner can change" with scenarios, test_tabs {
  play(() => {
    (_, tab) = (joined("ann"), open_tab("/"))
    sign_in_by_form(tab, "ann", "a-wrong-one")
    expect tab.is_visible("Those details don't match an account.")
    sign_in_by_form(tab, "ann", "a-password")
    tab.visit("/account")
    tab.type("Current password", "a-password")
    tab.type("New password", "another-password")
    tab.click("Change password")
    expect tab.is_visible("Your password has been changed.")
  })
}

test "a visitor can't join by herself, and can once the director has invited her"
    with scenarios, test_tabs {
  play(() => {
    pilar = joined("pilar", :director)
    (everyone, since) = (pilar.send(Server.people.list()), checkpoint())
    code: Text? = each(none, some("123456"))
    joining = Server.account.join("Ann", "ann@example.com", "a-password", code)
    expect anonymous().send(joining) fails e and e.message == "You need an invitation to join."
    anonymous().send(Server.reset.send_link("ann@example.com"))
    wait(1m)
    expect since.outgoing_calls("MAIL").is_empty()
    expect pilar.send(Server.people.list()) == everyone
    expect anonymous().send(Server.account.sign_in("ann@example.com", "a-password")) fails _

    pilar.send(Server.people.invite("Ann", "ann@example.com", :member))
    tab = open_tab("/reset#{mailed_code("ann", since)}")
    tab.type("Password", "a-password")
    tab.click("Set password")
    tab.click("Sign in with it")
    sign_in_by_form(tab, "ann", "a-password")
    tab.click("Write down a pattern")
    tab.click("Tangos")
    tab.type("Name", "Tangos de Triana")
    tab.type("Who taught you?", "La Tati")
    tab.click("Add to the book")
    expect pilar.send(Server.patterns.list()).map(entry => entry.contributor) == ["Ann"]
  })
}

test "the sign-in screen offers no account, and says whom to ask" with scenarios, test_tabs {
  play(() => {
    tab = open_tab("/")
    expect tab.texts(css("button")) == ["Sign in"]
    expect tab.is_visible("New here? Ask the musical director for an invitation.")
  })
}
