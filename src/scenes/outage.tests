// What still works when the server can't answer for the book, as when someone has flooded it.
import test_tabs { css }
import server/scenarios { wait }
import ../account { signed_in }
import ../main { play }
import ../people { invited }

with scenarios, test_tabs

test "an admin can disable a member while the matches can't be counted" {
  play(() => {
    (stranger, _) = invited("stranger")
    tab = signed_in("admin").open_tab("/account")
    tab.set_network(:lost_request(1_000), only: "/_calls/decisions/waiting_count")
    tab.visit("/people")
    wait(1m)
    tab.click("Disable stranger@example.com")
    expect stranger.send(Server.account.my_name()) fails e and e.kind is :signed_out
  })
}
