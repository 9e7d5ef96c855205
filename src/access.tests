import server/access_test { Customer }
import server/scenarios { Reply, TestClient, anonymous, checkpoint }
import server/two_worlds
import ../share/details { Palo }
import ./helpers/accounts { accepts, id_of, joined, mailed_code, signed_in }
import ./helpers/book { correct, revise, write_down }
import ./helpers/matches { link_with, reopen, set_apart }
import ./main { play }
import ./people

// This fails if a user can see or change what's another's, or use what's only for staff. It finds
// each export by itself. What's listed as shared is the book, which every member may read.
test "each route keeps users apart" with scenarios {
  set_time_limit(5m)
  access_test.run(play, set_up_users, [
    :shared("/_calls/account/join"),
    :shared("/_calls/reset/*"),
    :shared("/_calls/decisions/cycle_of"),
    :shared("/_calls/decisions/list"),
    :shared("/_calls/decisions/waiting_count"),
    :shared("/_calls/patterns/list"),
    :shared("/_calls/patterns/one"),
  ])
}

// The test above lets a `:shared` route send anything. This one plays a scene twice, changing only
// a secret, and fails if any route then sends an outsider something different.
test "only staff can tell what a member's email address is" with scenarios {
  set_time_limit(5m)
  two_worlds.run(play, worlds => {
    (admin, bo) = (signed_in("admin"), joined("bo"))
    (first, second) = (write_down(bo, "Tangos", ".XXX"), write_down(bo, "Tientos", "XXX."))
    expect correct(bo, first, "La Tati") == 2
    revise(bo, first, first_number: 2)
    expect link_with(bo, second, first) fails _
    expect set_apart(bo, second) fails _ and reopen(bo, second) fails _
    _ = worlds.secretly_either(
      owner: admin,
      outsiders: [bo, anonymous()],
      () => admin.post_call(Server.people.invite("Ann", "ann@example.com", :member)),
      () => admin.post_call(Server.people.invite("Ann", "amy@example.com", :member)),
    )
  })
}

// An address could also leak through what its owner has done, as in a credit or a decision. This
// leaves signing in to the test above, since here the outsiders would be given Ann's own password.
test "nor can a member tell the address of a contributor, or of the director" with scenarios {
  set_time_limit(5m)
  two_worlds.run(
    play,
    worlds => {
      (admin, bo) = (signed_in("admin"), joined("bo"))
      first = write_down(bo, "Tangos", ".XXX")
      _ = worlds.secretly_either(
        owner: admin,
        outsiders: [bo, anonymous()],
        () => take_part(admin, "ann", first),
        () => take_part(admin, "amy", first),
      )
      expect set_apart(bo, first) fails _ and reopen(bo, first) fails _
      expect correct(bo, first, "La Tati") == 1
      revise(bo, first, first_number: 2)
    },
    except: ["POST /_calls/account/sign_in"],
  )
}

// Ann joins as director under this mailbox, and links a pattern of hers with `other_id`.
fn take_part(admin: TestClient, mailbox: Str, other_id: Str) -> Reply {
  since = checkpoint()
  reply = admin.post_call(Server.people.invite("Ann", "{mailbox}@example.com", :director))
  expect accepts(mailed_code(mailbox, since))
  ann = signed_in(mailbox)
  link_with(ann, write_down(ann, "Tientos", "XXX."), other_id)
  reply
}

// What a lower role may use comes after `except`, so a route that's added later is refused too.
const only_for_members = """
  /_calls/* except /_calls/account/join /_calls/account/sign_in /_calls/reset/* /_calls/session
  /_calls/sign_out
  """

const only_for_admins = """
  /_calls/people/* except /_calls/people/list /_calls/people/invite /_calls/people/withdraw
  /_calls/people/set_disabled
  """

const only_for_directors = """
  /_calls/decisions/* except /_calls/decisions/cycle_of /_calls/decisions/list
  /_calls/decisions/waiting_count
  """

// This is called for each of two users, on one server. If the test can't make an export work, it
// prints a line to add here, and a release waits for that.
fn set_up_users(name: Str) -> Customer {
  (user, signed_out, admin) = (joined(name), joined("old-{name}"), signed_in("admin"))
  expect signed_out.post("/_calls/sign_out", "").status() == 204
  (clerk, leaver) = (joined("clerk-{name}", :director), joined("left-{name}", :director))
  leaver_id = id_of(admin, "left-{name}")
  marks = if name == access_test.names[0] { ".XXX" } else { ".oXo" }
  first = write_down(user, "{name}'s tangos", marks)
  second = write_down(leaver, "{name}'s tientos", marks)

  // The test can't make up beats that are valid, so this shows it each palo and each first beat.
  for i, palo in Palo.all {
    (beats, ands) = (["Xo.", "oX.", ".oX"][i % 3], ["...", "o..", "X.."][i / 3 % 3])
    id = write_down(user, "{name}'s palmas", beats, ands: ands, palo: palo)
    _ = correct(user, id, "{name}'s teacher")
    revise(user, id, first_number: 2)
  }

  set_apart(clerk, second)
  reopen(clerk, second)
  link_with(clerk, second, first)
  Customer {
    people: [user],
    staff: [copy admin, copy clerk],  // They may see every user's data.
    staff_only: ["/_calls/people/*", only_for_directors],
    refused: [
      (signed_out, only_for_members),
      (anonymous(), only_for_members),
      (clerk, only_for_admins),
    ],
    leavers: [(leaver, admin.new_call(Server.people.set_disabled(leaver_id, true)))],
  }
}
