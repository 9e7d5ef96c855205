// The book: every pattern that the troupe has written down.
import ../../src/patterns
import ./layout { Layout }

view BookScreen() at "/" in Layout {
  live entries = await Server.patterns.list()

  <header>
    <h1>"The book"</h1>
    <button on.click={Server.sign_out("/")}>"Sign out"</button>
  </header>
  <ul class="list">
    for entry in @entries { <li>"{entry.details.name}, by {entry.contributor}"</li> }
  </ul>
}
