import server/access_test { Customer }
import server/scenarios { anonymous }
import server/two_worlds
import ./account { joined, signed_in }
import ./decisions { link_with, reopen, set_apart }
import ./main { play }
import ./patterns { write_down }
import ./people { invited }

// This fails if a user can see or change what's another's, or use what's only for staff. It finds
// each export by itself. What's listed as shared is the book, which every member may read.
test "each route keeps users apart" with scenarios {
  set_time_limit(5m)
  access_test.run(play, set_up_users, [
    :shared("/_calls/account/join"),
    :shared("/_calls/reset/*"),
    :shared("/_calls/decisions/cycle_of"),
    :shared("/_calls/decisions/list"),
    :shared("/_calls/decisions/waiting_count"),
    :shared("/_calls/patterns/list"),
    :shared("/_calls/patterns/one"),
  ])
}

// The test above lets a `:shared` route send anything. This one plays a scene twice, changing only
// a secret, and fails if any route then sends an outsider something different.
test "only staff can tell what a member's email address is" with scenarios {
  set_time_limit(5m)
  two_worlds.run(play, worlds => {
    (admin, (bo, _)) = (signed_in("admin"), invited("bo"))
    (first, second) = (write_down(bo, "Tangos", ".XXX"), write_down(bo, "Tientos", "XXX."))
    expect link_with(bo, second, first) fails _
    expect set_apart(bo, second) fails _ and reopen(bo, second) fails _
    _ = worlds.secretly_either(
      owner: admin,
      outsiders: [bo, anonymous()],
      () => admin.post_call(Server.people.invite("Ann", "ann@example.com", :member)),
      () => admin.post_call(Server.people.invite("Ann", "amy@example.com", :member)),
    )
  })
}

// List what a lower role may use after `except`, so that a route that's added later is refused too.
const only_for_admins = """
  /_calls/people/* except /_calls/people/list /_calls/people/invite /_calls/people/withdraw
  /_calls/people/set_disabled
  """

const only_for_directors = """
  /_calls/decisions/* except /_calls/decisions/cycle_of /_calls/decisions/list
  /_calls/decisions/waiting_count
  """

// This is called for each of two users, on one server. If the test can't make an export work, it
// prints a line to add here, and a release waits for that.
fn set_up_users(name: Str) -> Customer {
  (user, signed_out, admin) = (joined(name), joined("old-{name}"), signed_in("admin"))
  expect signed_out.post("/_calls/sign_out", "").status() == 204
  ((clerk, _), (leaver, leaver_id)) =
    (invited("clerk-{name}", :director), invited("left-{name}", :director))
  marks = if name == access_test.names[0] { ".XXX" } else { ".oXo" }
  first = write_down(user, "{name}'s tangos", marks)
  second = write_down(leaver, "{name}'s tientos", marks)
  set_apart(clerk, second)
  reopen(clerk, second)
  link_with(clerk, second, first)
  Customer {
    people: [user],
    staff: [copy admin, copy clerk],  // They may see every user's data.
    staff_only: ["/_calls/people/*", only_for_directors],
    refused: [(signed_out, "/_calls/account/my_name"), (clerk, only_for_admins)],
    leavers: [(leaver, admin.new_call(Server.people.set_disabled(leaver_id, true)))],
  }
}
