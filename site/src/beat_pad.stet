// The part of the form where a member marks her beats.
import editing { Draft }
import icons { Icon }
import ../../share/counting { Count }
import ../../share/cycle { Beat, Beats, Clap, Half, beat_of, max_beats, min_beats }
import ../../share/details { Details }
import ../../share/matching
import ./strip { Legend, Mark }

// The beats so far, which may still be all silent.
pub fn marked(draft: Draft<Beats>) -> List<Beat> { draft.map(beat => beat.value() else :silent) }

// Her count so far. It starts again from 1 if the pattern has become too short for its first
// number.
pub fn counted(draft: Draft<Details>) -> Count {
  (size, first_number) = (draft.beats.size, draft.first_number.value() else 1)
  Count { size, first_number: if 1 <= first_number <= size { first_number } else { 1 } }
}

table after_tap(clap: Clap) -> Clap {
  :silent   => :soft
  :soft     => :accented
  :accented => :silent
}

fn tapped(beat: Beat, half: Half) -> Beat {
  match half {
    :on_beat => beat_of(after_tap(beat.on_beat), beat.on_and)
    :on_and => beat_of(beat.on_beat, after_tap(beat.on_and))
  }
}

// The children go beside the pad's own buttons.
pub view BeatPad(edit draft: Draft<Details>, current: Int?, children: view()) {
  var wants_ands = false
  live beats = marked(@draft.beats)
  live count = counted(@draft)
  live has_ands = cycle.has_ands(@beats)
  live shows_ands = @wants_ands or @has_ands

  fn tap(position: Int, half: Half) {
    @draft.beats[position].set(tapped(@beats[position], half))

    // Otherwise the ands would vanish under her finger as she silences the last one.
    if half == :on_and { @wants_ands = true }
  }

  <div class="pad" role="group" aria-label="Beats" tabindex="-1" form-part={edit @draft.beats}>
    for position, beat in @beats key position {
      for half in cycle.halves(@shows_ands) key half {
        clap = beat.at(half)
        number = @count.name_at(position, half)
        <button
          type="button"
          class="plain {clap.name} {half.name}"
          class.sounding={current == position and half == :on_beat}
          aria-label="Beat {number}, {clap.label}"
          on.click={tap(position, half)}
        >
          <Mark clap={clap} half={half}/>
          <span class="count">{number}</span>
        </button>
      }
    }
  </div>
  <div class="row spread">
    <Legend/>
    <label>
      <input
        type="checkbox"
        role="switch"
        checked={@shows_ands}
        disabled={@has_ands}
        on.change={@wants_ands = checked}
      />
      "Show the ands"
    </label>
    <small class="muted">"Tap a beat to change it."</small>
  </div>
  <div class="row tools">
    <Length draft={edit @draft}/>
    <Start draft={edit @draft}/>
    <label class="first-number">
      "Count from"
      <select value={edit @draft.first_number}>
        for number in 1..=@beats.size { <option value={number}>"{number}"</option> }
      </select>
    </label>
    children()
  </div>
}

view Length(edit draft: Draft<Details>) {
  fn shorten() {
    _ = @draft.beats.remove(@draft.beats.size - 1)
    @draft.first_number.set(counted(@draft).first_number)
  }

  <div class="stepper">
    <button
      type="button"
      class="icon"
      aria-label="One beat fewer"
      disabled={@draft.beats.size <= min_beats}
      on.click={shorten()}
    >
      <Icon name={icons.minus}/>
    </button>
    <output>"{@draft.beats.size} beats"</output>
    <button
      type="button"
      class="icon"
      aria-label="One beat more"
      disabled={@draft.beats.size >= max_beats}
      on.click={@draft.beats.add().set(:silent)}
    >
      <Icon name={icons.plus}/>
    </button>
  </div>
}

// Moves the start of the count, and leaves the cycle and each clap's number as they are.
view Start(edit draft: Draft<Details>) {
  fn start_at(shift: Int) {
    @draft.first_number.set(counted(@draft).started_at(shift).first_number)
    for position, beat in matching.started_at(marked(@draft.beats), shift) {
      @draft.beats[position].set(beat)
    }
  }

  <div class="stepper">
    <button
      type="button"
      class="icon"
      aria-label="Start one beat earlier"
      on.click={start_at(@draft.beats.size - 1)}
    >
      <Icon name={icons.chevron_left}/>
    </button>
    <span>"Move the start"</span>
    <button type="button" class="icon" aria-label="Start one beat later" on.click={start_at(1)}>
      <Icon name={icons.chevron_right}/>
    </button>
  </div>
}
