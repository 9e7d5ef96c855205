// The part of the form where a member marks her beats.
import editing { Draft }
import icons { Icon }
import ../../share/counting { Count }
import ../../share/cycle { Beat, Beats, Clap, Half, beat_of, max_beats, min_beats }
import ../../share/matching
import ./strip { Legend, Mark }

// The beats so far, which may still be all silent.
pub fn marked(draft: Draft<Beats>) -> List<Beat> { draft.map(beat => beat.value() else :silent) }

// Her count so far. It starts again from 1 if the pattern has become too short for its first
// number.
pub fn counted(beats: Draft<Beats>, first_number: Draft<Int>) -> Count {
  (size, chosen) = (beats.size, first_number.value() else 1)
  Count { size, first_number: if 1 <= chosen <= size { chosen } else { 1 } }
}

table after_tap(clap: Clap) -> Clap {
  :silent   => :soft
  :soft     => :accented
  :accented => :silent
}

fn tapped(beat: Beat, half: Half) -> Beat {
  match half {
    :on_beat => beat_of(after_tap(beat.on_beat), beat.on_and)
    :on_and => beat_of(beat.on_beat, after_tap(beat.on_and))
  }
}

// The children go beside the pad's own buttons.
pub view BeatPad(
  edit beats: Draft<Beats>,
  edit first_number: Draft<Int>,
  current: Int?,
  children: view(),
) {
  var wants_ands = false
  live marks = marked(@beats)
  live count = counted(@beats, @first_number)
  live has_ands = cycle.has_ands(@marks)
  live shows_ands = @wants_ands or @has_ands

  fn tap(position: Int, half: Half) {
    @beats[position].set(tapped(@marks[position], half))

    // Otherwise the ands would vanish under her finger as she silences the last one.
    if half == :on_and { @wants_ands = true }
  }

  <div class="pad" role="group" aria-label="Beats" tabindex="-1" form-part={edit @beats}>
    for position, beat in @marks key position {
      for half in cycle.halves(@shows_ands) key half {
        clap = beat.at(half)
        number = @count.name_at(position, half)
        <button
          type="button"
          class="plain {clap.name} {half.name}"
          class.sounding={current == position and half == :on_beat}
          aria-label="Beat {number}, {clap.label}"
          on.click={tap(position, half)}
        >
          <Mark clap={clap} half={half}/>
          <span class="count">{number}</span>
        </button>
      }
    }
  </div>
  <div class="row spread">
    <Legend/>
    <label>
      <input
        type="checkbox"
        role="switch"
        checked={@shows_ands}
        disabled={@has_ands}
        on.change={@wants_ands = checked}
      />
      "Show the ands"
    </label>
    <small class="muted">"Tap a beat to change it."</small>
  </div>
  <div class="row tools">
    <Length beats={edit @beats} first_number={edit @first_number}/>
    <Start beats={edit @beats} first_number={edit @first_number}/>
    <label class="first-number">
      "Count from"
      <select value={edit @first_number}>
        for number in 1..=@beats.size { <option value={number}>"{number}"</option> }
      </select>
    </label>
    children()
  </div>
}

view Length(edit beats: Draft<Beats>, edit first_number: Draft<Int>) {
  fn shorten() {
    _ = @beats.remove(@beats.size - 1)
    @first_number.set(counted(@beats, @first_number).first_number)
  }

  <div class="stepper">
    <button
      type="button"
      class="icon"
      aria-label="One beat fewer"
      disabled={@beats.size <= min_beats}
      on.click={shorten()}
    >
      <Icon name={icons.minus}/>
    </button>
    <output>"{@beats.size} beats"</output>
    <button
      type="button"
      class="icon"
      aria-label="One beat more"
      disabled={@beats.size >= max_beats}
      on.click={@beats.add().set(:silent)}
    >
      <Icon name={icons.plus}/>
    </button>
  </div>
}

// Moves the start of the count, and leaves the cycle and each clap's number as they are.
view Start(edit beats: Draft<Beats>, edit first_number: Draft<Int>) {
  fn start_at(shift: Int) {
    @first_number.set(counted(@beats, @first_number).started_at(shift).first_number)
    for position, beat in matching.started_at(marked(@beats), shift) { @beats[position].set(beat) }
  }

  <div class="stepper">
    <button
      type="button"
      class="icon"
      aria-label="Start one beat earlier"
      on.click={start_at(@beats.size - 1)}
    >
      <Icon name={icons.chevron_left}/>
    </button>
    <span>"Move the start"</span>
    <button type="button" class="icon" aria-label="Start one beat later" on.click={start_at(1)}>
      <Icon name={icons.chevron_right}/>
    </button>
  </div>
}
