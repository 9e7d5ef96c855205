// These call the server directly, as anyone could.
import server/scenarios
import ./helpers/book { revise, take_out, write_down }
import ./helpers/matches { Troupe, cycle_with, link_with, outline, reopen, set_apart, troupe }
import ./main { play }
import ./patterns

with scenarios

test "the director links one match and keeps another apart, and nobody's pattern changes" {
  play(() => {
    Troupe { lola, pilar, a, b, c, .. } = troupe()
    _ = write_down(lola, "Near miss", "Xo..")
    as_written = lola.send(Server.patterns.list()).map(it => (it.details, it.contributor))
    expect outline(lola) == ["A?BC"]
    link_with(pilar, b, a)
    expect outline(lola) == ["AB?C"]
    set_apart(pilar, c)
    expect outline(lola) == ["AB|C?"]
    expect lola.send(Server.patterns.list()).map(it => (it.details, it.contributor)) == as_written

    d = write_down(lola, "D", "Xoo.")
    expect outline(lola) == ["AB|C?D"]
    link_with(pilar, d, c)
    reopen(pilar, a)
    expect outline(lola) == ["B|CD?A"]
  })
}

test "a member can't decide, even about her own patterns" {
  play(() => {
    Troupe { rocio, pilar, a, b, c, .. } = troupe()
    link_with(pilar, b, a)
    refusal = "Only the musical director can link patterns or keep them apart."
    expect link_with(rocio, c, b) fails e and e.message == refusal
    expect set_apart(rocio, c) fails e and e.message == refusal
    expect reopen(rocio, b) fails e and e.message == refusal
    expect outline(rocio) == ["AB?C"]
  })
}

test "not even the director can link patterns that don't match, or decide twice" {
  play(() => {
    Troupe { lola, pilar, a, b, c, .. } = troupe()
    (x, y) = (write_down(lola, "X", "XoX."), write_down(lola, "Y", "X.Xo"))
    link_with(pilar, y, x)
    for family_id in [copy cycle_with(pilar, x).families[0].id, x, copy b] {
      linking = Server.decisions.link(b, family_id, Seen.of(cycle_with(pilar, b)), "")
      expect pilar.send(linking) fails e and e.message == "Only patterns that match can be linked."
    }

    set_apart(pilar, c)
    expect link_with(pilar, c, a) fails e
      and e.message == "That pattern isn't waiting for a decision."
    expect outline(lola) == ["A|C?B", "XY?"]
  })
}

test "a new start keeps a link, and a new cycle or a removal ends only that pattern's" {
  play(() => {
    Troupe { lola, rocio, pilar, a, b, c } = troupe()
    for id in [copy b, copy c] { link_with(pilar, id, a) }
    revise(lola, a, marks: "o.Xo")
    expect outline(lola) == ["ABC?"]
    revise(lola, a, marks: "XXo.")
    expect outline(lola) == ["BC?"]
    revise(lola, a, marks: "Xoo.")
    expect outline(lola) == ["BC?A"]
    take_out(rocio, b)
    expect outline(lola) == ["C?A"]
  })
}

test "a decision is refused if the patterns have changed since the director saw them" {
  play(() => {
    Troupe { lola, rocio, pilar, a, b, c } = troupe()
    seen = Seen.of(cycle_with(pilar, b))
    match each(0..4) {
      0 => revise(rocio, b, marks: "XXX.")
      1 => revise(lola, a, marks: "o.Xo")
      2 => take_out(lola, a)
      else => set_apart(pilar, c)
    }

    as_it_is = outline(lola)
    for late in [
      Server.decisions.link(b, a, seen, ""),
      Server.decisions.keep_apart(b, seen, ""),
      Server.decisions.take_back(c, seen),
    ] {
      expect pilar.send(late) fails e and e.message.contains("Look again")
    }

    expect outline(lola) == as_it_is
  })
}
