// When an invitation ends, and when it doesn't.
import tasks
import test_tabs { css }
import server/scenarios { anonymous, checkpoint, wait }
import ../../share/roles { Role }
import ../account
import ../helpers/accounts { accepts, id_of, invite, joined, mailed_code, signed_in, still_invited }
import ../helpers/matches { Troupe, link_with, troupe }
import ../main { play }
import ../patterns
import ../people
import ../reset

with scenarios

test "an admin who is disabled or demoted can't come back by an invitation to herself" {
  play(() => {
    (ann, admin) = (joined("ann", :admin), signed_in("admin"))
    ann_id = id_of(admin, "ann")
    code = invite(ann, "ann-again", :admin)
    admin.send(
      each(Server.people.set_disabled(ann_id, true), Server.people.set_role(ann_id, :member))
    )
    expect not accepts(code)
  })
}

test "disabling an admin ends her open invitations for good, and nobody else's" with test_tabs {
  play(() => {
    (ann, admin) = (joined("ann", :admin), signed_in("admin"))
    old_code = invite(ann, "x", :admin)
    expect accepts(invite(ann, "y"))
    (y, z_code) = (signed_in("y"), invite(admin, "z"))

    tab = admin.open_tab("/people")
    expect tab.is_visible("Disabling or demoting someone can end her invitations.")
    expect tab.has_text(css(".list"), "x@example.com")
    tab.click("Disable ann@example.com")
    tab.click("Disable her")
    tab.click("Enable ann@example.com")
    expect not tab.has_text(css(".list"), "x@example.com") and not accepts(old_code)
    expect y.send(Server.account.my_name()) == "y" and accepts(z_code)

    new_code = invite(admin, "x")
    expect not accepts(old_code) and accepts(new_code)
    expect not signed_in("x").send(Server.account.is_staff())
  })
}

test "a sender whose role changes keeps just the invitations that she could still send" {
  play(() => {
    (ann, admin) = (joined("ann", :admin), signed_in("admin"))
    ann_id = id_of(admin, "ann")
    codes = Role.all.map(role => invite(ann, "new-{role.name}", role))
    admin.send(Server.people.set_role(ann_id, :director))
    expect still_invited(admin) == ["new-member"]
    admin.send(Server.people.set_role(ann_id, :member))
    expect still_invited(admin).is_empty()
    admin.send(Server.people.set_role(ann_id, :admin))
    for code in codes { expect not accepts(code) }
  })
}

test "the sender is whoever last sent an invitation, or set its role" {
  play(() => {
    (pilar, ann) = (joined("pilar", :director), joined("ann", :admin))
    for name in ["x", "y", "z"] { _ = invite(pilar, name) }
    _ = invite(ann, "x")
    ann.send(Server.people.set_role(id_of(ann, "y"), :director))

    admin = signed_in("admin")
    admin.send(Server.people.set_disabled(id_of(admin, "pilar"), true))
    expect still_invited(admin) == ["x", "y"]
    admin.send(Server.people.set_disabled(id_of(admin, "ann"), true))
    expect still_invited(admin).is_empty()
  })
}

test "a link from the form for forgotten passwords ends with its invitation" {
  play(() => {
    (ann, admin) = (joined("ann", :admin), signed_in("admin"))
    ann_id = id_of(admin, "ann")
    _ = invite(ann, "x", :admin)
    wait(15m)
    before = checkpoint()
    anonymous().send(Server.reset.send_link("x@example.com"))
    code = mailed_code("x", before)

    admin.send(Server.people.set_disabled(ann_id, true))
    wait(15m)
    after = checkpoint()
    anonymous().send(Server.reset.send_link("x@example.com"))
    wait(1m)
    expect not accepts(code) and after.outgoing_calls("MAIL").is_empty()
  })
}

test "ending an invitation changes nothing in the book, and nobody who has joined" {
  play(() => {
    Troupe { lola, pilar, a, b, .. } = troupe()
    link_with(pilar, b, a)
    expect accepts(invite(pilar, "y"))
    admin = signed_in("admin")
    (book, everyone) = (lola.send(Server.patterns.list()), admin.send(Server.people.list()))

    _ = invite(pilar, "x")
    for is_disabled in [true, false] {
      admin.send(Server.people.set_disabled(id_of(admin, "pilar"), is_disabled))
      expect lola.send(Server.patterns.list()) == book
    }

    expect admin.send(Server.people.list()) == everyone
  })
}

test "no invitation is left open by sending or accepting it as its sender is put out" {
  play(() => {
    (ann, admin) = (joined("ann", :admin), signed_in("admin"))
    ann_id = id_of(admin, "ann")
    code = invite(ann, "x", :admin)
    putting_out =
      each(Server.people.set_disabled(ann_id, true), Server.people.set_role(ann_id, :director))
    simulate(only: [], () => {
      replies = tasks.map_index(3, i => match i {
        0 => anonymous().post_call(Server.reset.set_password(code, "a-password"))
        1 => ann.post_call(Server.people.invite("y", "y@example.com", :admin))
        else => admin.post_call(putting_out)
      })

      expect replies[2].status() == 200 and replies.all(reply => reply.status() < 500)
      expect still_invited(admin).is_empty()
      expect admin.send(Server.people.list()).any(it => it.name == "x")
        == (replies[0].status() == 200)
    })
  })
}
