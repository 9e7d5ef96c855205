// A cycle drawn as a row of beats, each with the number that its contributor gives it.
import ../../share/counting { Count }
import ../../share/cycle { Beat, Clap, Half }

// With a `delay`, its first beat is drawn that many places along, and its last ones come round to
// the front.
pub view Strip(beats: [Beat], count: Count, label: Str, delay: Int = 0, current: Int? = none) {
  live has_ands = cycle.has_ands(beats)

  <ol class="strip" class.with-ands={@has_ands} aria-label={label} style.--beats={beats.size}>
    for place in 0..beats.size {
      position = (place - delay).floor_mod(beats.size)
      for half in cycle.halves(@has_ands) key half {
        clap = beats[position].at(half)
        <li
          class="{clap.name} {half.name}"
          class.start={position == 0 and half == :on_beat}
          class.sounding={current == position and half == :on_beat}
        >
          <Mark clap={clap} half={half}/>
          <span class="count">{count.name_at(position, half)}</span>
          <span class="sr-only">" {clap.label}"</span>
        </li>
      }
    }
  </ol>
}

// The three kinds of clap differ in shape and size, so nobody has to tell them apart by color. A
// beat is round, and an and is a diamond.
pub view Mark(clap: Clap, half: Half = :on_beat) {
  <span class="mark {clap.name} {half.name}"></span>
}

pub view Legend() {
  <p class="legend">
    for clap in Clap.all.reversed() key clap {
      <span><Mark clap={clap}/> {clap.label}</span>
    }
  </p>
}
