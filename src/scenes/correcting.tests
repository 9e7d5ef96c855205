// Correcting a teacher's name on all of a member's patterns at once.
import test_tabs { css }
import server/scenarios { kill, start }
import ../../share/cycle
import ../../share/details { Details }
import ../../share/entry { Entry }
import ../helpers/book { teachers, write_down }
import ../helpers/form { correction_box, offers, teacher_field, ticked_form }
import ../helpers/matches { outline }
import ../helpers/misspelt { MisspeltBook, all_corrected, as_written, misspelt_book }
import ../main { play }
import ../patterns

with scenarios, test_tabs

fn taught_by(entry: Entry, teacher: Str) -> Entry {
  Entry { ..entry, details: Details { ..entry.details, teacher } }
}

test "one save corrects three patterns, and the search and the suggestions follow" {
  play(() => {
    MisspeltBook { lola, a, .. } = misspelt_book()
    tab = lola.open_tab("/patterns/{a}/edit")
    expect offers(tab).is_empty()
    tab.type(teacher_field, "La Tati")
    offer = "Also correct 2 other patterns that credit “La Tatti”"
    expect offers(tab) == [offer] and not tab.is_checked(offer)
    tab.click(offer)
    tab.click("Save")
    expect tab.is_visible("The teacher is now “La Tati” on 3 patterns")
    expect tab.address() == "/patterns/{a}" and tab.texts(css(".credits dd"))[0] == "La Tati"

    if each(false, true) {
      kill()
      start([])
      tab.reload()
    }

    expect teachers(lola) == all_corrected
    tab.click("Book")
    tab.type("Search", "Tati")
    expect tab.texts(css("article h3")) == ["A", "B", "F", "C"]
    tab.click("Write down a pattern")
    tab.type(teacher_field, "La Tat")
    expect tab.texts(css("[role=option]")) == ["La Tati", "la tatti", "La Tatti de Madrid"]
  })
}

test "unticked, only that pattern changes, and the rest can be corrected from another" {
  play(() => {
    MisspeltBook { lola, a, b, .. } = misspelt_book()
    tab = lola.open_tab("/patterns/{a}/edit")
    tab.type(teacher_field, "La Tati")
    if each(false, true) {
      for _ in 0..2 { tab.click(css(correction_box)) }
    }

    tab.click("Save")
    expect teachers(lola) == [Text("La Tati")] + as_written[1..]
    expect tab.address() == "/patterns/{a}" and not tab.screen().contains("The teacher is now")

    tab.visit("/patterns/{b}/edit")
    tab.type(teacher_field, "La Tati")
    tab.press("escape")
    tab.click("Also correct 1 other pattern that credits “La Tatti”")
    tab.click("Save")
    expect tab.is_visible("The teacher is now “La Tati” on 2 patterns")
    expect teachers(lola) == all_corrected
  })
}

test "only the teacher carries over, and a link stays with its reason" {
  play(() => {
    MisspeltBook { lola, a, .. } = misspelt_book()
    var book = lola.send(Server.patterns.list())
    tab = ticked_form(lola, a)
    tab.type("Beats a minute", "200")
    tab.type("Count from", "4")
    tab.click("Show the ands")
    tab.click("Beat 1&, silent")
    tab.click("Save")

    for i in 0..3 { book[i] = taught_by(book[i], "La Tati") }
    beats = cycle.of("Xo..", ands: ".o..")
    book[0].details = Details { ..book[0].details, tempo: 200, first_number: 4, beats }
    expect lola.send(Server.patterns.list()) == book
    expect outline(lola) == ["BF?"] and book[5].decision?.reason == "One llamada"

    // Nothing is left over as an unsaved change.
    tab.click("Change")
    expect tab.value(teacher_field) == "La Tati" and offers(tab).is_empty()
    expect tab.count(css("form [role=status]", text: "saved")) == 0
  })
}

test "the box goes when she types the old name again, and comes back unticked" {
  play(() => {
    MisspeltBook { lola, a, .. } = misspelt_book()
    tab = ticked_form(lola, a)
    tab.type(teacher_field, "La Tatti")
    expect offers(tab).is_empty()
    teacher: Text = each("La Tatti", "Concha")
    tab.type(teacher_field, teacher)
    if teacher == "Concha" { expect not tab.is_checked(css(correction_box)) }
    tab.press("escape")
    tab.click("Save")
    expect tab.address() == "/patterns/{a}" and not tab.screen().contains("The teacher is now")
    expect teachers(lola) == [teacher] + as_written[1..]
  })
}

test "there's no box for a spelling that nothing else has, or on a new pattern's form" {
  play(() => {
    MisspeltBook { lola, d, .. } = misspelt_book()
    tab = lola.open_tab(each("/patterns/{d}/edit", "/new"))
    for teacher in ["La Tatti", "La Tati"] {
      tab.type(teacher_field, teacher)
      expect offers(tab).is_empty()
    }
  })
}

test "a save that's refused corrects nothing, and keeps the tick for when she has mended it" {
  play(() => {
    MisspeltBook { lola, a, .. } = misspelt_book()
    teacher: Text = each("La Tati", "   ", "\u{ad}", "x".repeat(81))
    tab = ticked_form(lola, a, teacher)
    var why = "Say who taught you, in up to 80 characters."
    if teacher == "La Tati" {
      for tap in ["1, accented", "2, soft", "2, accented"] { tab.click("Beat {tap}") }
      why = "A pattern has 2 to 32 beats, and at least one of them is clapped, on the beat or on its and."
    }

    tab.click("Save")
    expect tab.texts(css(".field-error")) == [why] and teachers(lola) == as_written

    tab.type(teacher_field, "La Tati")
    tab.click("Beat 3, silent")
    tab.click("Save")
    expect teachers(lola) == all_corrected
  })
}

test "canceling corrects nothing" {
  play(() => {
    MisspeltBook { lola, a, .. } = misspelt_book()
    tab = ticked_form(lola, a)
    tab.click("Cancel")
    expect teachers(lola) == as_written
    tab.click("Change")
    expect tab.value(teacher_field) == "La Tatti" and offers(tab).is_empty()
  })
}

test "another member's pattern with that spelling is neither counted nor corrected" {
  play(() => {
    MisspeltBook { lola, rocio, a, .. } = misspelt_book()
    g = write_down(rocio, "G", "X.", teacher: "La Tatti")
    rocios = rocio.open_tab("/patterns/{g}/edit", browser: "rocio")
    rocios.type(teacher_field, "La Tati")
    expect offers(rocios).is_empty()

    tab = ticked_form(lola, a, "Manuela")
    expect offers(tab) == ["Also correct 2 other patterns that credit “La Tatti”"]
    tab.click("Save")
    expect tab.is_visible("The teacher is now “Manuela” on 3 patterns")
    expect teachers(lola) == List.filled(3, Text("Manuela")) + as_written[3..] + [Text("La Tatti")]
  })
}
