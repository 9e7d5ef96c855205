// Claps one or two patterns round and round, until it's stopped or its screen is left.
import icons { Icon }
import ../../share/cycle { Beat }
import ../../share/details { Tempo }
import ./hands

// The voices all have the same length. `current` is set to the position that's sounding.
pub view PlayButton(voices: List<List<Beat>>, tempo: Tempo, edit current: Int?) {
  var is_playing = false

  task keep_time {
    run while @is_playing

    var due = Clock.monotonic(), interval = 1m / tempo
    loop {
      position = ((@current else -1) + 1) % voices[0].size
      @current = position
      beats = voices.map(voice => voice[position])
      hands.clap(beats.map(beat => beat.on_beat), interval)

      // A new tempo starts at a beat, so each and is halfway. It isn't booked with its beat, since
      // it would then sound after Stop.
      interval = 1m / tempo
      if cycle.has_ands(beats) {
        await sleep(max(due + interval / 2 - Clock.monotonic(), 0s))
        hands.clap_ands(beats.map(beat => beat.on_and), interval)
      }

      // After the device has slept, this carries on, and doesn't rush to catch up.
      now = Clock.monotonic()
      due = max(due + interval, now)
      await sleep(due - now)
    }
  }

  fn toggle() {
    @is_playing = not @is_playing
    @current = none
    if @is_playing { hands.wake() }
  }

  <button type="button" class="play" on.click={toggle()}>
    if @is_playing {
      <Icon name={icons.square}/>
      "Stop"
    } else {
      <Icon name={icons.play}/>
      "Listen"
    }
  </button>
}

// The same, with a slider for practicing at another speed. That isn't saved.
pub view Player(voices: List<List<Beat>>, tempo: Tempo, edit current: Int?) {
  var chosen: Tempo? = none
  live speed = @chosen else tempo

  <div class="row player">
    <PlayButton voices={voices} tempo={@speed} current={edit @current}/>
    <input
      type="range"
      aria-label="Tempo"
      min="40"
      max="400"
      value={@speed}
      on.input={@chosen = value}
    />
    <small class="muted">"{@speed} a minute"</small>
  </div>
}
