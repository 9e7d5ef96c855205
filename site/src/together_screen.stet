// Where anyone lays two patterns together. The choice is in the address, so it can be shared.
import icons { Icon }
import ../../share/counting { Count }
import ../../share/entry { Entry }
import ../../share/matching
import ../../share/overlay { Overlay, Spot }
import ../../src/patterns
import ./dial { DoubleDial }
import ./layout { Shell }
import ./pattern_picker { PatternPicker }
import ./player { Player }
import ./score { Score }
import ./starts_table { StartsTable }

// A dial with more beats than this is too crowded to read.
const most_beats_on_a_dial = 36

view TogetherScreen(
  edit first: Text = "",
  edit second: Text = "",
  edit delay: Int? = none,
  edit half: Bool = false,
) at "/together" in Shell {
  live entries = await Server.patterns.list()
  live first_entry = @entries.first_where(entry => entry.id == @first)
  live second_entry = @entries.first_where(entry => entry.id == @second)

  fn choose(first_id: Text, second_id: Text) {
    (@first, @second, @delay, @half) = (first_id, second_id, none, false)
  }

  <title>"Lay two together"</title>
  <hgroup>
    <h1>"Lay two together"</h1>
    <p>"See which accents two patterns share, and which beats nobody fills."</p>
  </hgroup>
  <div class="pickers">
    <PatternPicker
      label="First pattern"
      entries={@entries}
      chosen={@first_entry}
      on.pick={choose(value, @second)}
    />
    <div class="second-voice">
      <PatternPicker
        label="Second pattern"
        entries={@entries}
        chosen={@second_entry}
        on.pick={choose(@first, value)}
      />
    </div>
  </div>
  if @first_entry is some(above) and @second_entry is some(below) {
    // The address can hold any number, and the second pattern may have been shortened since.
    size = below.details.beats.size
    opening = counting.opening_delay(above.details.count(), below.details.count())
    position = (@delay else opening).floor_mod(size)
    <Together
      first={above}
      second={below}
      entrance={Spot { position, half: if @half { :on_and } else { :on_beat } }}
      on.move={(@delay, @half) = (value.position.floor_mod(size), value.half == :on_and)}
    />
  } else if (@first != "" and @first_entry is none) or (@second != "" and @second_entry is none) {
    <p class="empty">"One of those patterns isn't in the book any more. Choose another."</p>
  } else {
    <p class="empty">
      "Choose two patterns, of any lengths, or the same one twice to try a canon."
    </p>
  }
}

view Together(first: Entry, second: Entry, entrance: Spot, on.move: Spot) {
  live laid = overlay.lay(first.details.beats, second.details.beats, entrance)
  live sizes = (first.details.beats.size, second.details.beats.size)
  live places = first.details.count().over(@laid.size())

  // The second repeats, so it comes in on a place from 1 to its own length.
  live entrances = first.details.count().over(@sizes.1)
  live has_dial = @laid.size() <= most_beats_on_a_dial
  var current: Int? = none

  <article class="card" class.stage={@has_dial}>
    if @has_dial {
      <DoubleDial overlay={@laid} places={@places} current={@current}/>
    }
    <div class="stack">
      <Entrance entrance={entrance} entrances={@entrances} on.move={on.move(value)}/>
      if @sizes.0 != @sizes.1 {
        <p class="muted">
          "With {@sizes.0} beats against {@sizes.1}, they come round together every {@laid.size()}."
        </p>
      }
      <Findings laid={@laid} places={@places}/>
      <Player
        voices={[@laid.first, @laid.second]}
        tempo={first.details.tempo}
        current={edit @current}
      />
      <Score
        overlay={@laid}
        first={first.details.count()}
        second={second.details.count()}
        entrance={entrance}
        current={@current}
      />
    </div>
  </article>
  if matching.shift_between(first.details.beats, second.details.beats) is some(shift) {
    <div class="row same-cycle">
      if entrance.half == :on_beat and @laid.first == @laid.second {
        <p>"These are the same cycle, and from here every beat agrees."</p>
      } else {
        <p>"These are the same cycle, from a different start."</p>
        <button class="small" on.click={on.move(Spot { position: shift })}>"Line them up"</button>
      }
    </div>
  }
  <StartsTable
    first={first.details.beats}
    second={second.details.beats}
    entrances={@entrances}
    entrance={entrance}
    with_ands={@laid.has_ands()}
    on.delay={on.move(Spot { ..entrance, position: value })}
  />
}

view Entrance(entrance: Spot, entrances: Count, on.move: Spot) {
  fn step(beats: Int) {
    on.move(Spot { ..entrance, position: entrance.position + beats })
  }

  <div class="row spread">
    <div class="stepper">
      <button class="icon" aria-label="Come in earlier" on.click={step(-1)}>
        <Icon name={icons.chevron_left}/>
      </button>
      <output>
        "The second comes in on beat "
        <strong>{entrances.name_at(entrance.position, entrance.half)}</strong>
      </output>
      <button class="icon" aria-label="Come in later" on.click={step(1)}>
        <Icon name={icons.chevron_right}/>
      </button>
    </div>
    <label>
      <input
        type="checkbox"
        role="switch"
        checked={entrance.half == :on_and}
        on.change={on.move(Spot { ..entrance, half: if checked { :on_and } else { :on_beat } })}
      />
      "Half a beat later"
    </label>
  </div>
}

view Findings(laid: Overlay, places: Count) {
  live shared = laid.shared_accents()
  live beats = laid.unfilled(:on_beat)
  live ands = laid.unfilled(:on_and)

  <dl class="findings">
    <Finding spots={@shared} places={places} kind="shared_accent" title="Shared accents"/>
    <Finding spots={@beats} places={places} kind="gap" title="Beats that nobody fills"/>
    if laid.has_ands() {
      <Finding spots={@ands} places={places} kind="gap on_and" title="Ands that nobody fills"/>
    }
  </dl>
}

view Finding(spots: [Spot], places: Count, kind: Literal, title: Str) {
  live names = spots.map(spot => places.name_at(spot.position, spot.half))

  <div class={kind}>
    <dt>{title}</dt>
    <dd class="total">"{spots.size}"</dd>
    <dd class="muted">
      if spots.is_empty() { "None" } else { "On {@names.join(", ")}" }
    </dd>
  </div>
}
