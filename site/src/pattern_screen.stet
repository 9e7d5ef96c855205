// One pattern, in its contributor's own count.
import calls
import icons { Icon }
import locale
import router
import widgets/dialog
import widgets/toasts
import ../../share/cycles { Cycle, Relation }
import ../../share/entry { Entry }
import ../../src/decisions
import ../../src/patterns
import ./dial { Dial }
import ./entry_row { DecisionNote, EntryRow, Reference }
import ./layout { Shell }
import ./player { Player }
import ./strip { Legend, Strip }

view PatternScreen(id: Text) at "/patterns/{id}" in Shell {
  live entry = await Server.patterns.one(id)
  live cycle = await Server.decisions.cycle_of(id)
  live details = @entry.details
  var current: Int? = none

  <title>{@details.name}</title>
  <header>
    <hgroup>
      <h1>{@details.name}</h1>
      <p>"{@details.palo.label} · {@details.beats.size} beats"</p>
    </hgroup>
    if @entry.is_mine { <OwnerButtons entry={@entry}/> }
    <a class="button" href="/together?first={id}"><Icon name={icons.blend}/>"Lay with another"</a>
  </header>
  <article class="card stage">
    <Dial beats={@details.beats} count={@details.count()} current={@current}/>
    <div class="stack">
      <Strip
        beats={@details.beats}
        count={@details.count()}
        label="The beats of {@details.name}"
        current={@current}
      />
      <div class="row spread">
        <Player voices={[@details.beats]} tempo={@details.tempo} current={edit @current}/>
        <Legend/>
      </div>
      <Credits entry={@entry}/>
      if not @details.notes.is_blank() {
        <p class="notes">{@details.notes}</p>
      }
    </div>
  </article>
  <OtherCounts entry={@entry} cycle={@cycle}/>
}

view OwnerButtons(entry: Entry) {
  live decision = calls.deciding_on(entry.details)

  fn remove() {
    name = entry.details.name
    is_sure = await dialog.confirm(
      "Remove “{name}” from the book?",
      detail: "This can't be undone. Nobody else's pattern will change.",
      accept: "Remove it",
      is_destructive: true,
    )
    if not is_sure { return }

    await Server.patterns.remove(entry.id, @decision.seen)
    toasts.show("“{name}” has been removed.")
    router.replace("/")
  }

  <a class="button ghost" href="/patterns/{entry.id}/edit"><Icon name={icons.pencil}/>"Change"</a>
  <button class="ghost" on.click={await remove()}><Icon name={icons.trash_2}/>"Remove"</button>
}

view Credits(entry: Entry) {
  <dl class="credits">
    <div><dt>"Taught by"</dt><dd>{entry.details.teacher}</dd></div>
    <div><dt>"Written down by"</dt><dd>{entry.contributor}</dd></div>
    if locale.local_date(entry.added_at) is some(day) {
      <div><dt>"In the book since"</dt><dd>{locale.date(day)}</dd></div>
    }
  </dl>
}

view OtherCounts(entry: Entry, cycle: Cycle) {
  live reference = Reference { ..Reference.of(entry), name: "this count" }
  live others = cycle.entries().filter(other => other.id != entry.id)

  <section>
    <h2>"The same cycle, as others count it"</h2>
    if @others.is_empty() {
      <p class="empty">"Nothing else in the book is this cycle, from any beat."</p>
    } else {
      <div class="card entries">
        <EntryRow entry={entry} reference={@reference}/>
        for other in @others {
          <EntryRow entry={other} reference={@reference}>
            <div class="row">
              <RelationBadge relation={cycle.relation(entry.id, other.id)}/>
              if cycle.decision_between(entry, other) is some(decision) {
                <DecisionNote decision={decision}/>
              }
            </div>
          </EntryRow>
        }
      </div>
    }
  </section>
}

view RelationBadge(relation: Relation) {
  match relation {
    :linked => <span class="badge primary">"Variant"</span>
    :kept_apart => <span class="badge">"Kept apart"</span>
    :undecided => <a class="badge warning" href="/matches">"Waiting for the director"</a>
  }
}
