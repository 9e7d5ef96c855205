// The book: every pattern that the troupe has written down.
import icons { Icon }
import ../../share/details { Palo }
import ../../src/patterns
import ./book { Card, Filter }
import ./dial { Dial }
import ./entry_row { EntryRow, Reference }
import ./layout { Shell }
import ./paged { Paged }
import ./strip { Legend }

view BookScreen(
  edit search: Text = "",
  edit palo: Palo? = none,
  edit mine: Bool = false,
) at "/" in Shell {
  live entries = await Server.patterns.list()
  live filter = Filter { search: @search, palo: @palo, is_only_mine: @mine }
  live all_cards = book.cards(@entries)

  // A pattern that's found brings its variants with it.
  live cards = @all_cards.filter(card => card.entries.any(entry => @filter.finds(entry)))

  <header id="book-top">
    <hgroup>
      <h1>"The book"</h1>
      <p>"{@entries.size.with_noun("pattern", "patterns")}, each as it was taught"</p>
    </hgroup>
    <a class="button primary" href="/new"><Icon name={icons.plus}/>"Write down a pattern"</a>
  </header>
  if @entries.is_empty() {
    <p class="empty">"The book is empty. Write down the first pattern that you were taught."</p>
  } else {
    <div class="row filters">
      <input
        type="search"
        aria-label="Search"
        placeholder="Search by name, teacher or member"
        value={edit @search}
      />
      <select aria-label="Palo" value={edit @palo}>
        <option value="">"Every palo"</option>
        for choice in Palo.all key choice { <option value={choice}>{choice.label}</option> }
      </select>
      <label><input type="checkbox" checked={edit @mine}/> "Only mine"</label>
      <div class="end"><Legend/></div>
    </div>
    if @cards.is_empty() { <p class="empty">"Nothing in the book fits that search."</p> }
  }

  // Another search starts again from its first page.
  <Paged items={@cards} top="book-top" key="{@search} {@palo?.name else ""} {@mine}">
    view cards(shown) {
      for card in shown { <BookCard card={card}/> }
    }
  </Paged>
}

view BookCard(card: Card) {
  live reference = Reference.of(card.entries[0])

  <article class="card with-dial">
    <Dial beats={@reference.beats} count={@reference.count}/>
    <div class="stack body">
      <div class="row">
        <span class="kind">"{card.palos()} · {@reference.beats.size} beats"</span>
        if card.entries.size > 1 {
          <span class="badge primary">"{card.entries.size} variants"</span>
        }
        if card.is_waiting {
          <a class="badge warning" href="/matches">"Matches another pattern"</a>
        }
      </div>
      <div class="entries">
        for entry in card.entries { <EntryRow entry={entry} reference={@reference}/> }
      </div>
    </div>
  </article>
}
