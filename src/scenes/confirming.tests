// People asks before anyone is disabled, given another role or uninvited.
import test_tabs { BrowserTab, css, role }
import server/scenarios { TestClient, wait }
import ../account { signed_in }
import ../main { play }
import ../people { invited }
import ./inviting { accepts, invite, still_invited }

with scenarios, test_tabs

const warning = "This can end her invitations"

// The admin has invited Ana. Carmen, the director, is in the next row, and has invited Zoe.
data Troupe { admin: TestClient, carmen: TestClient, zoes_code: Text }

fn troupe() -> Troupe {
  admin = signed_in("admin")
  _ = invite(admin, "ana")
  (carmen, _) = invited("carmen", :director)
  Troupe { admin, carmen, zoes_code: invite(carmen, "zoe") }
}

fn is_signed_in(member: TestClient) -> Bool {
  member.post_call(Server.account.my_name()).status() == 200
}

// The second tap is on whatever has come to that spot.
fn tap_twice(tab: BrowserTab, target: Str) {
  box = tab.bounding_box(target)
  for _ in 0..2 {
    tab.finger_down(css("html"), box.x + box.width / 2.0, box.y + box.height / 2.0)
    tab.finger_up()
    wait(550ms)
  }
}

test "two taps on an invitation's Delete, or on its confirmation, don't disable the director" {
  set_time_limit(2m)
  play(() => {
    Troupe { admin, carmen, .. } = troupe()
    tab = admin.open_tab("/people")
    (width, height) = each((820, 1180), (1180, 820), (820, 520))
    tab.resize(width, height)
    tap_twice(tab, "Delete ana@example.com")
    expect is_signed_in(carmen) and still_invited(admin) == ["ana", "zoe"]

    tap_twice(tab, "Delete the invitation")
    expect is_signed_in(carmen) and still_invited(admin) == ["zoe"]
    expect carmen.send(Server.account.is_staff())
  })
}

test "disabling the director asks about her by name, and only a yes ends her invitation" {
  play(() => {
    Troupe { admin, carmen, zoes_code } = troupe()
    tab = admin.open_tab("/people")
    tab.click("Disable carmen@example.com")
    expect is_signed_in(carmen)
    expect tab.has_text(css("dialog"), "Disable carmen?") and tab.has_text(css("dialog"), warning)

    is_sure = each(false, true)
    tab.click(if is_sure { "Disable her" } else { "Cancel" })
    expect is_signed_in(carmen) != is_sure and accepts(zoes_code) != is_sure
  })
}
