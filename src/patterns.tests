// These call the server directly, as anyone could.
import server/scenarios { Reply, TestClient, anonymous, kill, start }
import ../share/cycle
import ./account { joined }
import ./main { play }

pub fn details_of(name: Str, marks: Str, teacher: Str = "Manuela") -> Details {
  Details { name, palo: :solea, teacher, beats: cycle.of(marks) }
}

// Adds a pattern, and returns its id.
pub fn write_down(member: TestClient, name: Str, marks: Str) -> Text {
  member.send(Server.patterns.add(details_of(name, marks)))
}

test "every member reads a pattern with its credits, and a visitor doesn't" with scenarios {
  play(() => {
    (lola, rocio) = (joined("lola"), joined("rocio"))
    _ = write_down(lola, "Soleá", "ooXooXoXoXoX")
    [entry] = rocio.send(Server.patterns.list()) else never
    expect entry.details == details_of("Soleá", "ooXooXoXoXoX")
    expect entry.contributor == "lola" and not entry.is_mine
    expect lola.send(Server.patterns.list())[0].is_mine

    expect anonymous().send(Server.patterns.list()) fails e and e.kind is :signed_out
    expect write_down(anonymous(), "Mine", "Xo") fails e and e.kind is :signed_out
  })
}

test "a pattern is added once, even if it's sent again after a restart" with scenarios {
  play(() => {
    lola = joined("lola")
    same_call = lola.with_header("idempotency-key", "k1")
    id = write_down(same_call, "Tangos", ".XXX")
    kill()
    start([])
    expect write_down(same_call, "Tangos", ".XXX") == id
    expect lola.send(Server.patterns.list()).size == 1
  })
}

fn post_by_hand(member: TestClient, teacher: Str, beats: Str) -> Reply {
  fields = "\"name\":\"A\",\"palo\":\"solea\",\"teacher\":\"{teacher}\",\"beats\":{beats}"
  member.post("/_calls/patterns/add", "\{\"details\":\{{fields}}}")
}

test "a request that's written by hand can't skip the form's checks" with scenarios {
  play(() => {
    lola = joined("lola")
    expect post_by_hand(lola, " ", `["soft","silent"]`).contains("Say who taught you")
    expect post_by_hand(lola, "Manuela", `["silent","silent"]`).contains("at least one of them")
    expect post_by_hand(lola, "Manuela", `["soft"]`).contains("2 to 32 beats")
    expect lola.send(Server.patterns.list()).is_empty()
    expect post_by_hand(lola, "Manuela", `["soft","silent"]`).status() == 200
  })
}
