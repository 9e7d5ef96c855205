// What still works when the server can't answer for the book, as when someone has flooded it.
import test_tabs { css }
import server/scenarios { wait }
import ../account
import ../helpers/accounts { joined, signed_in }
import ../helpers/book { write_down }
import ../main { play }

with scenarios, test_tabs

test "an admin can disable a member while the matches can't be counted" {
  play(() => {
    stranger = joined("stranger")
    tab = signed_in("admin").open_tab("/account")
    tab.set_network(:lost_request(1_000), only: "/_calls/decisions/waiting_count")
    tab.visit("/people")
    wait(1m)
    tab.click("Disable stranger@example.com")
    tab.click("Disable her")
    expect stranger.send(Server.account.my_name()) fails e and e.kind is :signed_out
  })
}

test "each screen opens for everyone, whichever query fails that it doesn't draw from" {
  play(() => {
    member = if each(true, false) { signed_in("admin") } else { joined("lola") }
    id = write_down(member, "Tangos", ".oXo")
    (path, heading, unneeded): (Text, Text, Text) = each(
      ("/", "The book", "decisions/"),
      ("/new", "Write down a pattern", "decisions/"),
      ("/together", "Lay two together", "decisions/"),
      ("/patterns/{id}", "Tangos", "decisions/waiting_count"),
      ("/matches", "Matches", "decisions/waiting_count"),
      ("/account", "Your account", "decisions/"),
      ("/account", "Your account", "patterns/"),
    )
    tab = member.open_tab("/account")
    tab.set_network(:lost_request(1_000), only: "/_calls/{unneeded}", optional: true)
    tab.visit(path)
    expect tab.texts(css("h1")) == [copy heading]
    wait(1m)
    expect tab.texts(css("h1")) == [heading]
  })
}
