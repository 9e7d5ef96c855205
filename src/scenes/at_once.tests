// What happens between people: races, crashes and changes of role.
import calls { Seen }
import tasks
import test_tabs
import server/scenarios { kill, start }
import ../decisions
import ../helpers/accounts { id_of, signed_in }
import ../helpers/book { details_of, edit_of, revise, write_down }
import ../helpers/matches { Troupe, cycle_with, link_with, outline, set_apart, troupe }
import ../main { play }
import ../patterns
import ../people

with scenarios

test "of two people who decide the same match at once, exactly one succeeds" {
  play(() => {
    Troupe { pilar, a, b, .. } = troupe()
    (admin, seen) = (signed_in("admin"), Seen.of(cycle_with(pilar, b)))
    simulate(only: [], () => {
      replies = tasks.map_index(2, i => match i {
        0 => pilar.post_call(Server.decisions.link(b, a, seen, ""))
        else => admin.post_call(Server.decisions.keep_apart(b, seen, ""))
      })

      (is_linked, is_apart) = (replies[0].status() < 300, replies[1].status() < 300)
      expect is_linked != is_apart
      expect outline(pilar) == [if is_linked { "AB?C" } else { "A|B?C" }]
    })
  })
}

test "a link that races with a change of beats never leaves different cycles linked" {
  play(() => {
    Troupe { rocio, pilar, a, b, .. } = troupe()
    linking = Server.decisions.link(b, a, Seen.of(cycle_with(pilar, b)), "")
    change = edit_of(details_of("B", "oo.X"), details_of("B", "XXX."))
    simulate(only: [], () => {
      replies = tasks.map_index(2, i => match i {
        0 => pilar.post_call(linking)
        else => rocio.post_call(Server.patterns.update(b, change))
      })

      expect replies[1].status() == 200 and outline(pilar) == ["A?C"]
      expect rocio.send(Server.patterns.one(b)).family_id is none
    })
  })
}

test "a link is saved whole and once, even if the server crashes or its disk fails" {
  play(() => {
    Troupe { pilar, a, b, .. } = troupe()
    linking = Server.decisions.link(b, a, Seen.of(cycle_with(pilar, b)), "Both from Manuela")
    same_call = pilar.with_header("idempotency-key", "first-link")
    _ = simulate(() => same_call.post_call(linking))
    same_call.send(linking)
    kill()
    start([])
    expect outline(pilar) == ["AB?C"]
    expect pilar.send(Server.patterns.one(b)).decision?.reason == "Both from Manuela"
  })
}

test "a director who has stepped down can't decide, and her decisions stand" {
  play(() => {
    Troupe { pilar, a, b, c, .. } = troupe()
    link_with(pilar, b, a)
    admin = signed_in("admin")
    admin.send(Server.people.set_role(id_of(admin, "pilar"), :member))
    expect set_apart(pilar, c) fails e and e.kind is :forbidden
    expect outline(pilar) == ["AB?C"]
  })
}

test "the director can't rewrite a credit by inviting its member again, or by disabling her" {
  play(() => {
    Troupe { lola, pilar, a, .. } = troupe()
    expect pilar.send(Server.people.invite("Someone else", "lola@example.com", :member)) fails _
    lola_id = id_of(pilar, "lola")
    expect pilar.send(Server.people.withdraw(lola_id)) fails _
    pilar.send(Server.people.set_disabled(lola_id, true))
    expect revise(lola, a, marks: "Xo") fails e and e.kind is :signed_out
    expect pilar.send(Server.patterns.one(a)).contributor == "lola"
  })
}

test "no screen panics or hangs, whatever the director presses" with test_tabs {
  set_time_limit(5m)
  play(() => {
    Troupe { pilar, a, b, .. } = troupe()
    own = write_down(pilar, "D", "Xoo.")
    path: Text = each("/", "/matches", "/patterns/{own}/edit", "/together?first={a}&second={b}")
    pilar.open_tab(path).run_random_steps(40)
  })
}
