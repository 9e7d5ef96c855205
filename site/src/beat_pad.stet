// The part of the form where a member marks her beats.
import editing { Draft }
import icons { Icon }
import ../../share/cycle { Beat, Beats, Clap, Half, beat_of, max_beats, min_beats }
import ../../share/matching
import ./strip { Legend, Mark }

// The beats so far, which may still be all silent.
pub fn marked(draft: Draft<Beats>) -> List<Beat> { draft.map(beat => beat.value() else :silent) }

table after_tap(clap: Clap) -> Clap {
  :silent   => :soft
  :soft     => :accented
  :accented => :silent
}

fn tapped(beat: Beat, half: Half) -> Beat {
  match half {
    :on_beat => beat_of(after_tap(beat.on_beat), beat.on_and)
    :on_and => beat_of(beat.on_beat, after_tap(beat.on_and))
  }
}

// The children go beside the pad's own buttons.
pub view BeatPad(edit draft: Draft<Beats>, current: Int?, children: view()) {
  var wants_ands = false
  live beats = marked(@draft)
  live has_ands = cycle.has_ands(@beats)
  live shows_ands = @wants_ands or @has_ands

  fn tap(position: Int, half: Half) {
    @draft[position].set(tapped(@beats[position], half))

    // Otherwise the ands would vanish under her finger as she silences the last one.
    if half == :on_and { @wants_ands = true }
  }

  <div class="pad" role="group" aria-label="Beats" tabindex="-1" form-part={edit @draft}>
    for position, beat in @beats key position {
      for half in cycle.halves(@shows_ands) key half {
        clap = beat.at(half)
        number = "{position + 1}{half.suffix}"
        <button
          type="button"
          class="plain {clap.name} {half.name}"
          class.sounding={current == position and half == :on_beat}
          aria-label="Beat {number}, {clap.label}"
          on.click={tap(position, half)}
        >
          <Mark clap={clap} half={half}/>
          <span class="count">{number}</span>
        </button>
      }
    }
  </div>
  <div class="row spread">
    <Legend/>
    <label>
      <input
        type="checkbox"
        role="switch"
        checked={@shows_ands}
        disabled={@has_ands}
        on.change={@wants_ands = checked}
      />
      "Show the ands"
    </label>
    <small class="muted">"Tap a beat to change it."</small>
  </div>
  <div class="row tools">
    <Length draft={edit @draft}/>
    <Start draft={edit @draft}/>
    children()
  </div>
}

view Length(edit draft: Draft<Beats>) {
  <div class="stepper">
    <button
      type="button"
      class="icon"
      aria-label="One beat fewer"
      disabled={@draft.size <= min_beats}
      on.click={_ = @draft.remove(@draft.size - 1)}
    >
      <Icon name={icons.minus}/>
    </button>
    <output>"{@draft.size} beats"</output>
    <button
      type="button"
      class="icon"
      aria-label="One beat more"
      disabled={@draft.size >= max_beats}
      on.click={@draft.add().set(:silent)}
    >
      <Icon name={icons.plus}/>
    </button>
  </div>
}

// Moves the start of the count, and leaves the cycle as it is.
view Start(edit draft: Draft<Beats>) {
  fn start_at(shift: Int) {
    for position, beat in matching.started_at(marked(@draft), shift) { @draft[position].set(beat) }
  }

  <div class="stepper">
    <button
      type="button"
      class="icon"
      aria-label="Start one beat earlier"
      on.click={start_at(@draft.size - 1)}
    >
      <Icon name={icons.chevron_left}/>
    </button>
    <span>"Move the start"</span>
    <button type="button" class="icon" aria-label="Start one beat later" on.click={start_at(1)}>
      <Icon name={icons.chevron_right}/>
    </button>
  </div>
}
