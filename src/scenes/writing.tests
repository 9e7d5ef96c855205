// Writing a pattern down, changing it and removing it.
import test_tabs { css, role }
import server/scenarios { wait }
import ../../share/cycle
import ../helpers/accounts { joined }
import ../helpers/book { write_down }
import ../helpers/form { fill_in, marks_on_pad }
import ../helpers/matches { Troupe, link_with, outline, troupe }
import ../main { play }
import ../patterns

with scenarios, test_tabs

test "a member taps out a pattern, and it's saved as she marked it" {
  play(() => {
    lola = joined("lola")
    tab = lola.open_tab("/")
    expect tab.has_text(css(".empty"), "The book is empty.")
    tab.click("Write down a pattern")
    for _ in 0..8 { tab.click("One beat fewer") }
    tab.click("One beat more")
    for tap in ["1, silent", "1, soft", "2, silent", "4, silent", "4, soft", "4, accented"] {
      tab.click("Beat {tap}")
    }

    fill_in(tab, "Five")
    tab.type("Palo", "tientos")
    tab.type("Beats a minute", "90")
    tab.type("Notes", "Slowly.")
    tab.click("Add to the book")

    [entry] = lola.send(Server.patterns.list()) else never
    expect tab.address() == "/patterns/{entry.id}" and tab.is_visible("Slowly.")
    expect entry.details.beats == cycle.of("Xo...")
    expect (entry.details.teacher, entry.details.palo, entry.details.tempo)
      == ("La Tati", :tientos, 90)
  })
}

test "she starts from a traditional pattern, and moves the start of its count" {
  play(() => {
    lola = joined("lola")
    tab = lola.open_tab("/new")
    tab.click("Soleá")
    expect tab.texts(css(".pad .accented .count")) == ["3", "6", "8", "10", "12"]
    tab.click("Start one beat earlier")
    expect tab.texts(css(".pad .accented .count")) == ["12", "3", "6", "8", "10"]
    for _ in 0..3 { tab.click("Start one beat later") }
    fill_in(tab, "From the three")
    tab.click("Add to the book")
    saved = lola.send(Server.patterns.list())[0].details
    expect saved.beats == cycle.of("XooXoXoXoXoo") and saved.first_number == 3
  })
}

test "silence and a missing teacher are explained, and what she marked stays" {
  play(() => {
    lola = joined("lola")
    tab = lola.open_tab("/new")
    fill_in(tab, "Nothing yet")
    tab.click("Add to the book")
    expect tab.is_visible(
      "A pattern has 2 to 32 beats, and at least one of them is clapped, on the beat or on its and."
    )

    tab.click("Beat 3, silent")
    tab.type("Who taught you?", " ")
    tab.click("Add to the book")
    expect tab.is_visible("Say who taught you, in up to 80 characters.")
    expect tab.texts(css(".pad .soft .count")) == ["3"]
    expect lola.send(Server.patterns.list()).is_empty()
  })
}

test "a teacher who is already credited is suggested, once" {
  play(() => {
    lola = joined("lola")
    for name in ["One", "Two"] { _ = write_down(lola, name, "Xo") }
    tab = lola.open_tab("/new")
    tab.type("Who taught you?", "manu")
    tab.click(role(:option, "Manuela"))
    expect tab.value("Who taught you?") == "Manuela"
  })
}

test "a pattern is added once, whatever the network does" {
  play(() => {
    lola = joined("lola")
    tab = lola.open_tab("/new")
    tab.click("Tangos")
    fill_in(tab, "Tangos de Triana")
    tab.set_network(each(:lost_request(1), :lost_reply(1), :repeat(5s)))
    tab.click("Add to the book")
    wait(45s)
    expect lola.send(Server.patterns.list()).size == 1
    expect tab.texts(css("h1")) == ["Tangos de Triana"]
  })
}

test "a member changes her pattern, and removes it once she's sure" {
  play(() => {
    lola = joined("lola")
    tab = lola.open_tab("/patterns/{write_down(lola, "Tangos", ".oXo")}")
    tab.click("Change")
    tab.click("Beat 4, soft")
    tab.click("Save")
    expect tab.texts(css(".strip .accented .count")) == ["3", "4"]

    tab.click("Remove")
    tab.click("Cancel")
    expect lola.send(Server.patterns.list()).size == 1
    tab.click("Remove")
    tab.click("Remove it")
    expect tab.address() == "/" and tab.is_visible("“Tangos” has been removed.")
    expect lola.send(Server.patterns.list()).is_empty()
  })
}

test "another member isn't offered the form, even at its address" {
  play(() => {
    id = write_down(joined("lola"), "Tangos", ".oXo")
    tab = joined("rocio").open_tab("/patterns/{id}")
    expect not tab.is_visible("Change") and not tab.is_visible("Remove")
    tab.visit("/patterns/{id}/edit")
    expect tab.is_visible("Only the member who wrote this pattern down can change it.")
  })
}

test "the form says so while her beats are a cycle that's in the book" {
  play(() => {
    _ = write_down(joined("lola"), "From the eight", "XoXoXooXooXo")
    tab = joined("rocio").open_tab("/new")
    tab.click("Soleá")
    expect tab.texts(css(".known h3")) == ["From the eight"]
    expect tab.texts(css(".known .shift")) == ["Starts on beat 8 of your count"]
    tab.click("Beat 1, soft")
    expect tab.count(css(".known")) == 0
  })
}

test "she's warned before a change ends a link, and not when it only moves her start" {
  play(() => {
    Troupe { lola, pilar, a, b, .. } = troupe()
    link_with(pilar, b, a)
    tab = lola.open_tab("/patterns/{a}/edit")
    tab.click("Start one beat later")
    expect tab.texts(css(".known h3")) == ["B", "C"] and tab.count(css(".alert")) == 0
    tab.click("Beat 2, soft")
    expect tab.has_text(
      css(".alert"),
      "the director's decision to link it or keep it apart will end",
    )
    tab.click("Save")
    expect outline(lola) == ["B?C"]
  })
}

test "a member's credit follows her name, and taking another's name gives her no rights" {
  play(() => {
    (lola, rocio) = (joined("lola"), joined("rocio"))
    id = write_down(lola, "Tangos", ".oXo")
    for member in [lola, copy rocio] {
      tab = member.open_tab("/account")
      tab.type("Your name in the book", "Lola Vargas")
      tab.click("Save name")
    }

    expect rocio.open_tab("/").texts(css(".credit")) == ["Lola Vargas, taught by Manuela"]
    expect rocio.send(Server.patterns.own(id)) fails e and e.kind is :forbidden
  })
}

test "each traditional pattern brings its beats, palo and tempo, and leaves her words" {
  play(() => {
    tab = joined("lola").open_tab("/new")
    fill_in(tab, "Mía")
    tab.type("Notes", "Despacio")
    for (button, palo, marks, tempo) in [
      ("Soleá", "solea", "ooXooXoXoXoX", "110"),
      ("Bulerías", "bulerias", "ooXoooXXoXoX", "220"),
      ("Seguiriyas", "seguiriyas", "X.X.X..X..X.", "150"),
      ("Guajiras", "guajiras", "XooXooXoXoXo", "170"),
      ("Tangos", "tangos", ".oXo", "150"),
      ("Fandangos", "fandangos", "XooXooXooXX.", "150"),
      ("Sevillanas", "sevillanas", "XooXoo", "170"),
      ("Rumba", "rumba", "XooXooXo", "210"),
    ] {
      tab.click("Start one beat later")
      tab.click(button)
      expect marks_on_pad(tab) == marks and tab.value("Count from") == "1"
      expect tab.value("Palo") == palo and tab.value("Beats a minute") == tempo
      expect tab.value("Name") == "Mía" and tab.value("Who taught you?") == "La Tati"
      expect tab.value("Notes") == "Despacio"
    }
  })
}

test "a tempo or notes beyond their limits are explained, and those at the limits are saved" {
  set_time_limit(2m)
  play(() => {
    lola = joined("lola")
    tab = lola.open_tab("/new")
    tab.click("Tangos")
    fill_in(tab, "Mía")
    for (tempo, letters, why) in [
      ("39", 0, "Choose a tempo from 40 to 400 beats a minute."),
      ("401", 0, "Choose a tempo from 40 to 400 beats a minute."),
      ("400", 1_001, "Keep the notes to 1,000 characters."),
    ] {
      tab.type("Beats a minute", tempo)
      tab.type("Notes", "a".repeat(letters))
      tab.click("Add to the book")
      expect tab.texts(css(".field-error")) == [Text(why)]
      expect lola.send(Server.patterns.list()).is_empty()
    }

    tab.type("Notes", "a".repeat(1_000))
    tab.click("Add to the book")
    [entry] = lola.send(Server.patterns.list()) else never
    expect entry.details.tempo == 400 and entry.details.notes == "a".repeat(1_000)
  })
}

test "the pad goes down to 2 beats, and up to 32" {
  play(() => {
    tab = joined("lola").open_tab("/new")
    (button, presses, size) = each(("One beat fewer", 10, 2), ("One beat more", 20, 32))
    for _ in 0..presses { tab.click(button) }
    expect tab.is_disabled(button) and marks_on_pad(tab).size == size
  })
}
