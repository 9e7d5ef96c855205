// People asks before anyone is disabled, given another role or uninvited.
import test_tabs { BrowserTab, css }
import server/scenarios { TestClient, wait }
import ../../share/roles { Role }
import ../account
import ../helpers/accounts { accepts, id_of, invite, joined, signed_in, still_invited }
import ../main { play }
import ../people { Person }

with scenarios, test_tabs

const warning = "This can end her invitations"

// The admin has invited Ana. Carmen, the director, is in the next row, and has invited Zoe.
data Inviters { admin: TestClient, carmen: TestClient, zoes_code: Text }

fn with_open_invitations() -> Inviters {
  admin = signed_in("admin")
  _ = invite(admin, "ana")
  carmen = joined("carmen", :director)
  Inviters { admin, carmen, zoes_code: invite(carmen, "zoe") }
}

fn is_signed_in(member: TestClient) -> Bool {
  member.post_call(Server.account.my_name()).status() == 200
}

// The second tap is on whatever has come to that spot.
fn tap_twice(tab: BrowserTab, target: Str) {
  box = tab.bounding_box(target)
  for _ in 0..2 {
    on_top = css(if tab.count(css("dialog")) == 0 { "html" } else { "dialog" })
    corner = tab.bounding_box(on_top)
    tab.finger_down(on_top, box.x + box.width / 2.0 - corner.x, box.y + box.height / 2.0 - corner.y)
    tab.finger_up()
    wait(550ms)
  }
}

test "two taps on an invitation's Delete, or on its confirmation, don't disable the director" {
  set_time_limit(2m)
  play(() => {
    Inviters { admin, carmen, .. } = with_open_invitations()
    tab = admin.open_tab("/people")
    (width, height) = each((820, 1180), (1180, 820), (820, 520))
    tab.resize(width, height)
    tap_twice(tab, "Delete ana@example.com")
    expect is_signed_in(carmen) and still_invited(admin) == ["ana", "zoe"]

    tap_twice(tab, "Delete the invitation")
    expect is_signed_in(carmen) and still_invited(admin) == ["zoe"]
    expect carmen.send(Server.account.is_staff())
  })
}

test "disabling the director asks about her by name, and only a yes ends her invitation" {
  play(() => {
    Inviters { admin, carmen, zoes_code } = with_open_invitations()
    tab = admin.open_tab("/people")
    tab.click("Disable carmen@example.com")
    expect is_signed_in(carmen)
    expect tab.has_text(css("dialog"), "Disable carmen?") and tab.has_text(css("dialog"), warning)

    is_sure = each(false, true)
    tab.click(if is_sure { "Disable her" } else { "Cancel" })
    expect is_signed_in(carmen) != is_sure and accepts(zoes_code) != is_sure
  })
}

test "a yes does nothing if she has been promoted since it was asked, with no warning" {
  play(() => {
    (admin, lola) = (signed_in("admin"), joined("lola"))
    tab = admin.open_tab("/people")
    tab.click("Disable lola@example.com")
    admin.send(Server.people.set_role(id_of(admin, "lola"), :director))
    wait(5s)
    tab.click("Disable her")
    expect is_signed_in(lola) and tab.has_text(css("body"), "nothing was done")
    tab.click("Disable lola@example.com")
    expect tab.has_text(css("dialog"), warning)
  })
}

test "sending an invitation again with the same role doesn't ask, and a member's address is refused" {
  play(() => {
    Inviters { admin, .. } = with_open_invitations()
    tab = admin.open_tab("/people")
    attempt(tab, :invite_again(:member))
    expect tab.count(css("dialog")) == 0 and tab.value("Their name") == ""

    tab.type("Their name", "carmen")
    tab.type("Their email", "carmen@example.com")
    tab.click("Invite")
    expect tab.count(css("dialog")) == 0 and tab.count(css(".field-error, .form-error")) == 1
  })
}

// Inviting an address again also sets its role.
type Act = disable | delete | make(Role) | invite_again(Role)

fn attempt(tab: BrowserTab, act: Act) {
  match act {
    :disable => tab.click("Disable ana@example.com")
    :delete => tab.click("Delete ana@example.com")
    :make(role) => tab.click("Make ana@example.com {role.name}")
    :invite_again(role) => {
      tab.type("Their name", "ana")
      tab.type("Their email", "Ana@example.com")
      tab.type("Their role", role.name)
      tab.click("Invite")
    }
  }
}

fn ana(admin: TestClient) -> Person? {
  admin.send(Server.people.list()).first_where(it => it.name == "ana")
}

test "whatever is done to anyone on People asks first, by name, and only a yes changes anything" {
  set_time_limit(2m)
  play(() => {
    (admin, role, has_joined) = (signed_in("admin"), each(Role.all), each(false, true))
    if has_joined { _ = joined("ana", role) } else { _ = invite(admin, "ana", role) }
    was = ana(admin) else never
    new_role = each(Role.all.filter(it => it != role))
    act: Act = if has_joined {
      each(:disable, :make(new_role))
    } else {
      each(:disable, :make(new_role), :delete, :invite_again(new_role))
    }

    tab = admin.open_tab("/people")
    attempt(tab, act)
    expect ana(admin) == was
    expect tab.has_text(css("dialog h2"), "ana") and tab.has_text(css("dialog"), was.email)
    loses_rights = act is :disable or (act is not :delete and Int(new_role) < Int(role))
    expect tab.has_text(css("dialog"), warning) == (role != :member and loses_rights)

    tab.click("Cancel")
    expect ana(admin) == was
    wait(1s)
    attempt(tab, act)
    tab.press("escape")
    expect ana(admin) == was
    wait(1s)
    attempt(tab, act)
    tab.click(css("dialog :is(.primary, .danger)"))
    expect ana(admin) == match act {
      :disable => some(Person { ..was, is_disabled: true })
      :delete => none
      else => some(Person { ..was, role: new_role })
    }
  })
}

test "each question gives her name and her address, and says what will happen" {
  play(() => {
    admin = signed_in("admin")
    _ = (joined("Lola"), joined("Carmen", :director), invite(admin, "Ana"))
    tab = admin.open_tab("/people")
    for (button, title, detail) in [
      (
        "Disable lola@example.com",
        "Disable Lola?",
        "lola@example.com will be signed out, and can't sign in until she's enabled again. Her patterns stay.",
      ),
      (
        "Disable ana@example.com",
        "Disable Ana?",
        "The link that was sent to ana@example.com will stop working.",
      ),
      (
        "Delete ana@example.com",
        "Delete the invitation for Ana?",
        "The link that was sent to ana@example.com will stop working, and she'll leave this list.",
      ),
      (
        "Make carmen@example.com member",
        "Make Carmen a member?",
        "carmen@example.com will go from director to member, and won't be able to decide on matches or invite anyone. This can end her invitations for good.",
      ),
    ] {
      tab.click(button)
      expect tab.texts(css("dialog :is(h2, p)")) == [Text(title), detail]
      tab.click("Cancel")
      wait(1s)
    }
  })
}
