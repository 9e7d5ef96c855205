// The book: every pattern that the troupe has written down.
import icons { Icon }
import ../../src/patterns
import ./dial { Dial }
import ./entry_row { EntryRow, Reference }
import ./layout { Shell }
import ./strip { Legend }

view BookScreen() at "/" in Shell {
  live entries = await Server.patterns.list()

  <header>
    <hgroup>
      <h1>"The book"</h1>
      <p>{@entries.size.with_noun("pattern", "patterns")}</p>
    </hgroup>
    <a class="button primary" href="/new"><Icon name={icons.plus}/>"Write down a pattern"</a>
  </header>
  if @entries.is_empty() {
    <p class="empty">"The book is empty. Write down the first pattern that you were taught."</p>
  } else {
    <Legend/>
  }
  for entry in @entries {
    <article class="card with-dial">
      <Dial beats={entry.details.beats}/>
      <EntryRow entry={entry} reference={Reference.of(entry)}/>
    </article>
  }
}
