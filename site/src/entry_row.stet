// An entry's name, its credits and its beats, as lists show them.
import ../../share/entry { Entry }
import ./strip { Strip }

pub view EntryRow(entry: Entry) {
  live details = entry.details

  <div class="entry">
    <div class="words">
      <h3><a href="/patterns/{entry.id}">{@details.name}</a></h3>
      <p class="credit">"{entry.contributor}, taught by {@details.teacher}"</p>
    </div>
    <Strip beats={@details.beats} label="The beats of {@details.name}"/>
  </div>
}
