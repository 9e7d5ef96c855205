// book_before_ands/ is a data folder that was saved by the last build with no ands and no first
// numbers. Pilar, the director, has linked her B with Lola's A, and kept Lola's C apart from them.
import test_tabs { css }
import server/scenarios
import ../../share/cycle
import ../helpers/accounts { signed_in }
import ../helpers/matches { outline }
import ../helpers/saved_books { play_saved_book }
import ../patterns

with scenarios, test_tabs

const files = embed "book_before_ands/"
const base_id = "066498b760e47838d120e6f9a7a0828d"
const contra_id = "066498b760e8602a3597d9b7a17f9325"

test "a book from before ands has the same beats, numbers, credits, decisions and reasons" {
  play_saved_book(files, () => {
    lola = signed_in("lola")
    expect lola.send(Server.patterns.list()).map(it => it.details.beats)
      == ["Xoo.", "oo.X", ".Xoo", "X.oX..", "X.X.o."].map(marks => cycle.of(marks))
    expect lola.send(Server.patterns.list()).all(it => it.details.first_number == 1)
    expect outline(lola) == ["AB|C?"]

    tab = lola.open_tab("/matches")
    expect tab.texts(css(".credit"))
      == ["Lola, taught by Manuela", "Pilar, taught by La Tati", "Lola, taught by Farruco"]
    expect tab.texts(css(".decision")) == [
      "Linked by Pilar on Jan 9, 2027: Both from Triana",
      "Kept apart by Pilar on Jan 9, 2027: It's a remate",
    ]
    expect tab.texts(css("[aria-label='The beats of B'] li"))
      == ["4 accented", "1 soft", "2 soft", "3 silent"]
  })
}

test "that build's address for two patterns together shows what it did" {
  play_saved_book(files, () => {
    tab = signed_in("pilar").open_tab("/together?first={base_id}&second={contra_id}&delay=1")
    expect tab.is_visible("The second comes in on beat 2")
    expect tab.texts(css(".findings dd")) == ["1", "On 4", "1", "On 5"]
  })
}
