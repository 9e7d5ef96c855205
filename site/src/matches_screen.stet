// Every cycle that has been written down more than once. The director decides on them here.
import router
import ../../share/cycles { Cycle }
import ../../src/decisions
import ./cycle_card { CycleCard }
import ./layout { Shell }
import ./look_again
import ./lookout { Lookout }
import ./paged { Paged }
import ./reasons

view MatchesScreen() at "/matches" in Shell {
  live found = await Server.decisions.list()
  live open = @found.cycles.filter(cycle => not cycle.waiting.is_empty())
  live decided = @found.cycles.filter(cycle => cycle.waiting.is_empty())

  <title>"Matches"</title>
  <Lookout cycles={@found.cycles} on.change={look_again.make_due()}/>
  <hgroup>
    <h1>"Matches"</h1>
    <p>
      "These are the same cycle, wherever each one starts. "
      if @found.may_decide { "You link" } else { "The musical director links" }
      " them as variants, or "
      if @found.may_decide { "keep" } else { "keeps" }
      " them apart. Either way, everyone keeps her own count and credit."
    </p>
  </hgroup>

  if @found.cycles.is_empty() {
    <p class="empty">"No two patterns in the book are the same cycle yet."</p>
  } else {
    <section id="open">
      <h2>"Waiting for a decision"</h2>
      if @open.is_empty() { <p class="empty">"Every match has been decided."</p> }
      <CycleCards cycles={@open} may_decide={@found.may_decide} top="open"/>
    </section>
  }
  if not @decided.is_empty() {
    <section id="decided">
      <h2>"Decided"</h2>
      <CycleCards cycles={@decided} may_decide={@found.may_decide} top="decided"/>
    </section>
  }
}

// Each visit to Matches starts afresh.
task leave {
  run while router.segments().first() != "matches"

  lookout.forget()
  look_again.clear()
  reasons.forget_all()
}

view CycleCards(cycles: [Cycle], may_decide: Bool, top: Str) {
  <Paged items={cycles} top={top} label="Pages of {top} matches">
    view cards(shown) {
      for cycle in shown { <CycleCard cycle={cycle} may_decide={may_decide}/> }
    }
  </Paged>
}
