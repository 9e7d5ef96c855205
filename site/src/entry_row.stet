// An entry's name, its credits and its beats, as lists show them.
import locale
import ../../share/counting { Count }
import ../../share/cycle { Beat }
import ../../share/details { Details }
import ../../share/entry { Decision, Entry }
import ../../share/matching
import ./strip { Strip }

// The pattern that a list's rows are lined up under. `name` finishes "Starts on beat 8 of".
pub data Reference { entry_id: Text?, name: Text, beats: List<Beat>, count: Count }

pub fn Reference.of(entry: Entry) -> Reference {
  details = entry.details
  Reference {
    entry_id: entry.id,
    name: "“{details.name}”",
    beats: details.beats,
    count: details.count(),
  }
}

// All that a row shows of an entry. The lookout compares these to notice a change on Matches, so
// EntryRow draws from one, and uses the entry itself only for its id.
pub data Written { name: Text, contributor: Text, teacher: Text, beats: List<Beat>, count: Count }

pub fn Written.of(entry: Entry) -> Written {
  Details { name, teacher, beats, .. } = entry.details
  Written { name, contributor: entry.contributor, teacher, beats, count: entry.details.count() }
}

// The entry is drawn so that its beats fall under the reference's, and it keeps its own numbers.
pub view EntryRow(entry: Entry, reference: Reference, children: view()) {
  live written = Written.of(entry)
  live shift = matching.shift_between(reference.beats, @written.beats)

  <div class="entry">
    <div class="words">
      <h3><a href="/patterns/{entry.id}">{@written.name}</a></h3>
      <p class="credit">"{@written.contributor}, taught by {@written.teacher}"</p>
    </div>
    <div class="beats">
      <Strip
        beats={@written.beats}
        count={@written.count}
        delay={@shift else 0}
        label="The beats of {@written.name}"
      />
      if reference.entry_id != entry.id and @shift is some(beats_in) {
        <p class="shift">
          if beats_in == 0 {
            "Starts on the same beat as {reference.name}"
          } else {
            "Starts on beat {reference.count.number_at(beats_in)} of {reference.name}"
          }
        </p>
      }
    </div>
    children()
  </div>
}

pub view DecisionNote(decision: Decision) {
  <p class="decision">
    if decision.verdict == :linked { "Linked" } else { "Kept apart" }
    " by {decision.director}"
    if locale.local_date(decision.made_at) is some(day) { " on {locale.date(day)}" }
    if not decision.reason.is_blank() { ": " <q>{decision.reason}</q> }
  </p>
}
