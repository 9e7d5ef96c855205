import test_tabs { BrowserTab, css }
import server/scenarios { becomes_true }
import ../helpers/accounts { joined, signed_in }
import ../helpers/book { write_down }
import ../helpers/matches { Troupe, link_with, set_apart, troupe }
import ../main { play }

with scenarios, test_tabs

fn listed(tab: BrowserTab) -> List<Text> { tab.texts(css("article h3")) }

test "variants share a card, each with her own count and credit, and other matches don't" {
  play(() => {
    Troupe { lola, pilar, a, b, c, .. } = troupe()
    tab = lola.open_tab("/")
    expect tab.count(css("article")) == 3
    expect tab.texts(css("article:has(.badge.warning) h3")) == ["B", "C"]

    link_with(pilar, c, a)
    set_apart(pilar, b)
    expect becomes_true(15s, () => tab.texts(css("article .badge")) == ["2 variants"])
    expect listed(tab) == ["A", "C", "B"] and tab.is_visible("3 patterns, each as it was taught")
    expect tab.texts(css("article:has(.badge) .credit"))
      == ["lola, taught by Manuela", "rocio, taught by Manuela"]
    expect tab.texts(css(".accented .count")) == ["1", "2", "4"]

    tab.click("Only mine")
    expect listed(tab) == ["A", "C"]
  })
}

test "the book is in order of name, and can be searched and filtered" {
  play(() => {
    (lola, rocio) = (joined("lola"), joined("rocio"))
    _ = write_down(lola, "Triana", ".oXo", teacher: "José Galván", palo: :tangos)
    _ = write_down(
      rocio,
      "al golpe",
      "XooXoo",
      teacher: "La Tati",
      palo: :bulerias,
      notes: "For the llamada.",
    )
    _ = write_down(rocio, "Écija", ".XXo", teacher: "La Tati", palo: :tangos)
    tab = lola.open_tab("/")
    expect listed(tab) == ["al golpe", "Écija", "Triana"]
    expect tab.texts(css(".kind")) == ["Bulerías · 6 beats", "Tangos · 4 beats", "Tangos · 4 beats"]

    tab.type("Search", "galvan")
    expect listed(tab) == ["Triana"]
    tab.type("Search", "llamada")
    expect listed(tab) == ["al golpe"]
    tab.type("Search", "tati rocio")
    expect listed(tab) == ["al golpe", "Écija"]
    tab.type("Palo", "tangos")
    tab.reload()
    expect listed(tab) == ["Écija"]
    tab.click("Only mine")
    expect tab.is_visible("Nothing in the book fits that search.")
  })
}

test "a long book is shown thirty cards at a time, and searched whole" {
  play(() => {
    lola = joined("lola")
    for size in 2..=32 {
      _ = write_down(lola, "Size {size.zero_pad(2)}", "X{".".repeat(size - 1)}")
    }

    tab = lola.open_tab("/?search=32")
    expect listed(tab) == ["Size 32"]
    tab.type("Search", "")
    expect listed(tab).size == 30
    tab.click("Next page")
    expect listed(tab) == ["Size 32"]
    tab.type("Search", "size")
    expect listed(tab).size == 30 and listed(tab)[0] == "Size 02"
  })
}

test "a card's headings follow each decision, and a search for one variant finds its family" {
  play(() => {
    (lola, rocio) = (joined("lola"), joined("rocio"))
    _ = write_down(lola, "A", "Xoo.", palo: :tientos)
    _ = write_down(rocio, "B", "oo.X", teacher: "Farruco", palo: :tangos)
    _ = write_down(rocio, "C", ".Xoo")
    tab = signed_in("admin").open_tab("/matches")
    expect tab.texts(css("article h4")) == ["In the book", "Waiting", "Waiting"]
    tab.click("Link with “A”: B")
    expect tab.is_visible("“B” is now a variant of “A”.")
    tab.click("Keep apart: C")
    expect tab.is_visible("“C” is kept apart.")
    expect tab.texts(css("article h4"))
      == ["Linked as variants, and kept apart from the rest", "Kept apart"]

    tab.click("Book")
    tab.type("Search", "farruco")
    expect tab.count(css("article")) == 1 and listed(tab) == ["A", "B"]
    expect tab.is_visible("2 variants") and tab.is_visible("Tangos, Tientos · 4 beats")
  })
}
