// These call the server directly, as anyone could.
import server/scenarios { Reply, TestClient, anonymous, kill, start }
import ./helpers/accounts { joined, signed_in }
import ./helpers/book {
  correct, correction, details_of, edit_of, revise, take_out, teachers, write_down,
}
import ./main { play }

test "every member reads a pattern with its credits, and a visitor doesn't" with scenarios {
  play(() => {
    (lola, rocio) = (joined("lola"), joined("rocio"))
    _ = write_down(lola, "Soleá", "ooXooXoXoXoX")
    [entry] = rocio.send(Server.patterns.list()) else never
    expect entry.details == details_of("Soleá", "ooXooXoXoXoX")
    expect entry.contributor == "lola" and not entry.is_mine
    expect lola.send(Server.patterns.list())[0].is_mine

    expect anonymous().send(Server.patterns.list()) fails e and e.kind is :signed_out
    expect write_down(anonymous(), "Mine", "Xo") fails e and e.kind is :signed_out
  })
}

test "a pattern is added once, even if it's sent again after a restart" with scenarios {
  play(() => {
    lola = joined("lola")
    same_call = lola.with_header("idempotency-key", "k1")
    id = write_down(same_call, "Tangos", ".XXX")
    kill()
    start([])
    expect write_down(same_call, "Tangos", ".XXX") == id
    expect lola.send(Server.patterns.list()).size == 1
  })
}

fn post_by_hand(member: TestClient, teacher: Str, beats: Str) -> Reply {
  fields = "\"name\":\"A\",\"palo\":\"solea\",\"teacher\":\"{teacher}\",\"beats\":{beats}"
  member.post("/_calls/patterns/add", "\{\"details\":\{{fields}}}")
}

test "a request that's written by hand can't skip the form's checks" with scenarios {
  play(() => {
    lola = joined("lola")
    expect post_by_hand(lola, " ", `["soft","silent"]`).contains("Say who taught you")
    expect post_by_hand(lola, "Manuela", `["silent","silent"]`).contains("at least one of them")
    expect post_by_hand(lola, "Manuela", `["soft"]`).contains("2 to 32 beats")
    expect lola.send(Server.patterns.list()).is_empty()
    expect post_by_hand(lola, "Manuela", `["soft","silent"]`).status() == 200
  })
}

test "a first number has to be from 1 to the pattern's length" with scenarios {
  play(() => {
    lola = joined("lola")
    twelve = "[{List.filled(12, Text(`"soft"`)).join(",")}]"
    why = "Number the first beat from 1 to the pattern's length."
    for number in [0, 13, -1] {
      expect post_by_hand(lola, "Manuela", "{twelve},\"first_number\":{number}").contains(why)
    }

    expect lola.send(Server.patterns.list()).is_empty()
    expect post_by_hand(lola, "Manuela", "{twelve},\"first_number\":12").status() == 200
    [entry] = lola.send(Server.patterns.list()) else never
    expect entry.details.first_number == 12

    // A change is held to the same rule, in the same words.
    change = edit_of(entry.details, Details { ..entry.details, first_number: 5 })
    call = lola.new_call(Server.patterns.update(entry.id, change))
    for number in [0, 13] {
      body = call.body.replace(`"first_number":5`, "\"first_number\":{number}")
      reply = lola.post(call.path, body)
      expect reply.status() == 400 and reply.contains(why)
    }

    expect lola.send(Server.patterns.own(entry.id)) == entry.details
    expect call.send().status() == 200
  })
}

test "no member, director or admin can change or remove another's pattern" with scenarios {
  play(() => {
    lola = joined("lola")
    id = write_down(lola, "Tangos", ".XXX")
    for other in [joined("rocio"), joined("pilar", :director), signed_in("admin")] {
      expect revise(other, id, marks: "Xo") fails e
        and e.message == "Only the member who wrote this pattern down can change it."
      expect revise(other, id, marks: ".XXX", ands: "o...") fails e and e.kind is :forbidden
      expect revise(other, id, first_number: 2) fails e and e.kind is :forbidden
      expect take_out(other, id) fails e and e.kind is :forbidden
      expect other.send(Server.patterns.own(id)) fails e and e.kind is :forbidden
    }

    expect lola.send(Server.patterns.own(id)) == details_of("Tangos", ".XXX")
  })
}

test "a screen that's behind can't overwrite or remove a newer pattern" with scenarios {
  play(() => {
    lola = joined("lola")
    (id, as_it_was) = (write_down(lola, "Tangos", ".XXX"), details_of("Tangos", ".XXX"))
    revise(lola, id, marks: ".oXo")

    late_edit = edit_of(as_it_was, details_of("Tangos", "Xo"))
    expect lola.send(Server.patterns.update(id, late_edit)) fails e
      and e.code == "changed_elsewhere"
    expect lola.send(Server.patterns.remove(id, Seen.of(as_it_was))) fails e
      and e.code == "changed_elsewhere"

    take_out(lola, id)
    expect lola.send(Server.patterns.update(id, late_edit)) fails e and e.kind is :not_found
    expect lola.send(Server.patterns.list()).is_empty()
  })
}

test "a correction reaches her patterns with just that spelling, and counts those it changed"
    with scenarios {
  play(() => {
    lola = joined("lola")
    spellings: List<Text> = ["La Niña", "La Niña", "La Niña ", "La Nin\u{303}a", "La Nina", "Tati"]
    ids = spellings.map(teacher => write_down(lola, "A", "Xo", teacher: teacher))
    expect correct(lola, ids[0], "La Niña") == 0 and teachers(lola) == spellings
    expect correct(lola, ids[1], "Tati") == 2
    expect teachers(lola) == ["Tati", "Tati", "La Niña ", "La Nin\u{303}a", "La Nina", "Tati"]
    expect correct(lola, ids[4], "Concha") == 1
  })
}

test "no member, director or admin can correct the teacher on another's pattern" with scenarios {
  play(() => {
    lola = joined("lola")
    lolas = write_down(lola, "Tangos", ".XXX")
    for other in [joined("rocio"), joined("pilar", :director), signed_in("admin")] {
      expect correct(other, lolas, "La Tati") fails e and e.kind is :forbidden
      (own, _) = (write_down(other, "One", "Xo"), write_down(other, "Two", "Xo"))
      expect correct(other, own, "La Tati") == 2
    }

    expect teachers(lola) == [Text("Manuela")] + List.filled(6, Text("La Tati"))
  })
}

test "a correction saves nothing if its teacher doesn't show, or its screen is behind"
    with scenarios {
  play(() => {
    lola = joined("lola")
    (id, _) = (write_down(lola, "Tangos", ".XXX"), write_down(lola, "Tientos", "Xo"))
    expect correct(lola, id, "\u{ad}") fails e and e.field == "teacher"

    revise(lola, id, marks: ".oXo")
    late = correction(id, details_of("Tangos", ".XXX"), "La Tati")
    expect lola.send(late) fails e and e.code == "changed_elsewhere"
    expect teachers(lola) == ["Manuela", "Manuela"]

    take_out(lola, id)
    expect lola.send(late) fails e and e.kind is :not_found
    expect teachers(lola) == ["Manuela"]
  })
}
