import test_tabs
import server/scenarios { TestClient, checkpoint }
import ./helpers/accounts { accepts, id_of, joined, mailed_code, signed_in }
import ./main { play }

test "an admin invites someone as director, demotes them, and disables them"
    with scenarios, test_tabs {
  play(() => {
    (office, since) = (signed_in("admin").open_tab("/account"), checkpoint())
    office.click("People")
    office.type("Their name", "ann")
    office.type("Their email", "ann@example.com")
    office.type("Their role", "director")
    office.click("Invite")
    expect accepts(mailed_code("ann", since))

    ann = signed_in("ann")
    expect ann.send(Server.people.list()).size == 2
    office.click("Make ann@example.com member")
    office.click("Make her a member")
    expect ann.send(Server.people.list()) fails e and e.kind is :forbidden
    office.click("Disable ann@example.com")
    office.click("Disable her")
    expect ann.send(Server.people.list()) fails e and e.kind is :signed_out
  })
}

test "a director can't give a role, or change her equals or an admin" with scenarios {
  play(() => {
    (ann, _) = (joined("ann", :director), joined("bo", :director))
    inviting = Server.people.invite("cy", "cy@example.com", :director)
    expect ann.send(inviting) fails e and e.kind is :forbidden
    for person in ann.send(Server.people.list()) {
      expect ann.send(Server.people.set_disabled(person.id, true)) fails e and e.kind is :forbidden
    }
  })
}

test "an admin can disable another, even the first, but not themselves" with scenarios {
  play(() => {
    (ann, first) = (joined("ann", :admin), signed_in("admin"))
    ann.send(Server.people.set_disabled(id_of(ann, "admin"), true))
    expect first.send(Server.people.list()) fails e and e.kind is :signed_out
    expect ann.send(Server.people.set_disabled(id_of(ann, "ann"), true)) fails e
      and e.kind is :forbidden
  })
}

fn names(staff: TestClient) -> List<Text> { staff.send(Server.people.list()).map(it => it.name) }

test "staff choose a name until the invitation is accepted, and never after" with scenarios {
  play(() => {
    pilar = joined("pilar", :director)
    staff = each(copy pilar, signed_in("admin"))
    for name in ["Lolla", "Lola"] {
      staff.send(Server.people.invite(name, "lola@example.com", :member))
      expect names(staff) == ["Admin", "pilar", name]
    }

    staff.send(Server.people.withdraw(id_of(staff, "lola")))
    expect names(staff) == ["Admin", "pilar"]

    // She has nothing in the book yet, but her first pattern would be credited by this name.
    _ = joined("rocio")
    inviting = Server.people.invite("Someone else", "rocio@example.com", :member)
    expect staff.send(inviting) fails e and e.code == "taken"
    expect staff.send(Server.people.withdraw(id_of(staff, "rocio"))) fails e and e.code == "in_use"
    expect names(staff) == ["Admin", "pilar", "rocio"]
  })
}
