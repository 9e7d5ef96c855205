// old_book/ is a data folder that was saved by the last build that let anyone join. It has:
// - Lola, who joined by a code, and her pattern "Tangos", whose teacher is a soft hyphen.
// - Pilar, the director, and her pattern that matches it. Both are named by a Hangul filler.
// - The admin, and open invitations for x and y as members.
import test_tabs { css }
import server/scenarios
import ../../share/details { Details }
import ../account
import ../helpers/accounts { accepts, id_of, invite, joined, signed_in, still_invited }
import ../helpers/book { correct, edit_of, revise, take_out, teachers, write_down }
import ../helpers/matches { link_with }
import ../helpers/saved_books { play_saved_book }
import ../patterns
import ../people

with scenarios

const old_files = embed "old_book/"
const x_code = "94c94a1df0c09015e752fc026da7de0n"
const y_code = "b2879340bd3dc99cb0f8daca5000129n"

fn play_old_book(scene: fn()) { play_saved_book(old_files, scene) }

test "an old book opens, and its invitations last until the director is disabled" with test_tabs {
  play_old_book(() => {
    tab = signed_in("lola").open_tab("/")
    expect tab.texts(css("article h3")) == ["Tangos", "\u{3164}"]
    expect accepts(x_code)

    admin = signed_in("admin")
    expect still_invited(admin) == ["y"]
    admin.send(Server.people.set_disabled(id_of(admin, "pilar"), true))
    expect still_invited(admin).is_empty() and not accepts(y_code)
    expect signed_in("x").send(Server.patterns.list())[0].details.teacher == "\u{ad}"
  })
}

test "any demotion ends an old invitation, unless it has been sent again" {
  play_old_book(() => {
    (_, admin) = (joined("ann", :admin), signed_in("admin"))
    _ = invite(admin, "x")
    admin.send(
      each(
        Server.people.set_role(id_of(admin, "ann"), :director),
        Server.people.set_role(id_of(admin, "pilar"), :member),
      )
    )
    expect still_invited(admin) == ["x"] and not accepts(y_code)
  })
}

test "an old invitation outlasts a promotion, and whatever is done to a member or an invitee" {
  play_old_book(() => {
    admin = signed_in("admin")
    _ = invite(admin, "z", :admin)
    for change in [
      Server.people.set_disabled(id_of(admin, "lola"), true),
      Server.people.set_disabled(id_of(admin, "pilar"), false),
      Server.people.set_role(id_of(admin, "pilar"), :director),
      Server.people.set_role(id_of(admin, "pilar"), :admin),
      Server.people.set_role(id_of(admin, "z"), :director),
      Server.people.set_disabled(id_of(admin, "z"), true),
    ] {
      admin.send(change)
      expect still_invited(admin) == ["x", "y", "z"]
    }

    expect accepts(y_code)
  })
}

test "old names that don't show can be decided on, replaced and removed" with test_tabs {
  play_old_book(() => {
    (lola, pilar) = (signed_in("lola"), signed_in("pilar"))
    [lolas, pilars] = lola.send(Server.patterns.list()).map(it => it.id) else never
    link_with(pilar, pilars, lolas)
    take_out(pilar, pilars)
    account = pilar.open_tab("/account")
    account.type("Your name in the book", "Pilar")
    account.click("Save name")
    expect pilar.send(Server.account.my_name()) == "Pilar"

    expect revise(lola, lolas, marks: "Xo") fails e and e.message.starts_with("Say who taught you")
    tab = lola.open_tab("/patterns/{lolas}/edit")
    tab.type("Who taught you?", "La Tati")
    tab.click("Save")
    expect lola.send(Server.patterns.list()).map(it => it.details.teacher) == ["La Tati"]
  })
}

test "a correction is refused whole while one of its patterns has an old name that doesn't show" {
  play_old_book(() => {
    pilar = signed_in("pilar")
    unnamed = copy pilar.send(Server.patterns.list())[1]
    (was, teacher) = (unnamed.details, unnamed.details.teacher)
    id = write_down(pilar, "Tientos", "Xo", teacher: teacher)
    expect correct(pilar, id, "La Tati") fails e
      and e.message
        == "Another of your patterns that credits “{teacher}” has a name that doesn't show. Name it first, or untick the box."
    expect teachers(pilar) == ["\u{ad}", teacher, teacher]

    _ = pilar.send(Server.patterns.update(unnamed.id, edit_of(was, Details { ..was, name: "B" })))
    expect correct(pilar, id, "La Tati") == 2
    expect teachers(pilar) == ["\u{ad}", "La Tati", "La Tati"]
  })
}
