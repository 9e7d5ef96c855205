// Where a member writes down a pattern, or changes one of hers.
import calls { Edit, Seen }
import drafts
import editing { Draft }
import form_state
import router
import widgets/toasts
import ../../share/cycle
import ../../share/details { Details }
import ../../share/entry { Entry }
import ../../share/matching
import ../../share/revision { Revision }
import ../../src/decisions
import ../../src/patterns
import ./beat_pad { marked }
import ./layout { Shell }
import ./pattern_fields { ClapFields, OtherFields }
import ./traditional { Compas }

view NewPatternScreen() at "/new" in Shell {
  live entries = await Server.patterns.list()
  var draft = Draft<Details>.blank().preset((edit new) => {
    new.palo.set(:other)
    for _ in 0..12 { new.beats.add().set(:silent) }
  })

  fn start_from(compas: Compas) {
    @draft.beats.set(cycle.of(compas.marks))
    @draft.first_number.set(1)
    @draft.palo.set(compas.palo)
    @draft.tempo.set(compas.tempo)
  }

  <title>"Write down a pattern"</title>
  <hgroup>
    <h1>"Write down a pattern"</h1>
    <p>"Begin on the beat where you start counting. The book will find the others' counts."</p>
  </hgroup>
  <form
    class="wide-form"
    edits={edit @draft}
    key={1}
    on.submit={
      id = await Server.patterns.add(form)
      form.reset()
      router.push("/patterns/{id}")
    }
  >
    <div class="row" role="group" aria-label="Start from a traditional pattern">
      <span class="muted">"Start from"</span>
      for compas in Compas.all key compas {
        <button type="button" class="small" on.click={start_from(compas)}>
          {compas.palo.label}
        </button>
      }
    </div>
    <ClapFields
      beats={edit @draft.beats}
      first_number={edit @draft.first_number}
      tempo={@draft.tempo.value()}
      others={@entries}
    />
    <OtherFields
      name={edit @draft.name}
      teacher={edit @draft.teacher}
      palo={edit @draft.palo}
      tempo={edit @draft.tempo}
      notes={edit @draft.notes}
      others={@entries}
    />
    <drafts.Autosave name="new pattern"/>
    <footer>
      <button class="primary">"Add to the book"</button>
      <button
        type="button"
        on.click={
          form.reset()
          router.push("/")
        }
      >
        "Cancel"
      </button>
    </footer>
  </form>
}

view EditPatternScreen(id: Text) at "/patterns/{id}/edit" in Shell {
  live saved = await Server.patterns.own(id)
  live entries = await Server.patterns.list()
  var draft = Draft.of(Revision.of(@saved))
  live cycle = await Server.decisions.cycle_of(id)
  live is_decided = @cycle.family_of(id) is not none and @cycle.settled().size > 1
  live others = @entries.filter(entry => entry.id != id)

  fn save(change: Edit<Revision>, also_correct: Bool = false) {
    if not also_correct {
      await Server.patterns.update(id, change)
      return
    }

    sent = form_state.for_later(change)

    // allow(unchecked-edit): The form has already stopped her to show any change since she began.
    count = await Server.patterns.correct_teacher(id, Seen.of(sent.was), sent.now)
    corrected = count.with_noun("pattern", "patterns")
    toasts.show("The teacher is now “{sent.now.teacher}” on {corrected}")
  }

  <title>"Change “{@saved.name}”"</title>
  <h1>"Change “{@saved.name}”"</h1>
  <form
    class="wide-form"
    edits={edit @draft}
    key={id}
    on.submit={
      await save(form)
      form.reset()
      router.push("/patterns/{id}")
    }
  >
    // allow(old-index): The list only ever has this item.
    <ClapFields
      beats={edit @draft.claps[0].beats}
      first_number={edit @draft.claps[0].first_number}
      tempo={@draft.tempo.value()}
      others={@others}
      role="group"
      aria-label="Beats and numbers"
      tabindex="-1"
      form-part={edit @draft.claps}
    />
    <OtherFields
      name={edit @draft.name}
      teacher={edit @draft.teacher}
      palo={edit @draft.palo}
      tempo={edit @draft.tempo}
      notes={edit @draft.notes}
      others={@others}
    >
      if @draft.teacher.text() != @saved.teacher {
        // The key keeps a tick for one spelling from passing to another that's saved meanwhile.
        <CorrectionBox key={@saved.teacher} old_spelling={@saved.teacher} others={@others}/>
      }
    </OtherFields>
    if @is_decided and not matching.matches(@saved.beats, marked(@draft.claps[0].beats)) {
      <p class="alert warning" role="status">
        "This is now a different cycle. If you save it, the director's decision to link it or keep it apart will end."
      </p>
    }
    <drafts.Autosave name="pattern {id}"/>
    <footer>
      <button class="primary">"Save"</button>
      <button
        type="button"
        on.click={
          form.reset()
          router.push("/patterns/{id}")
        }
      >
        "Cancel"
      </button>
    </footer>
  </form>
}

// Only her own patterns count, since she can't change anyone else's.
view CorrectionBox(old_spelling: Str, others: [Entry]) {
  live count = others.count(entry => entry.is_mine and entry.details.teacher == old_spelling)
  live which = @count.with_noun("other pattern that credits", "other patterns that credit")

  if @count > 0 {
    <label>
      <input type="checkbox" name="also_correct"/>
      "Also correct {@which} “{old_spelling}”"
    </label>
  }
}
