// A cycle drawn as a row of beats, each with the number that its contributor gives it.
import ../../share/cycle { Beat }

// With a `delay`, its first beat is drawn that many places along, and its last ones come round to
// the front.
pub view Strip(beats: [Beat], label: Str, delay: Int = 0, current: Int? = none) {
  <ol class="strip" aria-label={label} style.--beats={beats.size}>
    for place in 0..beats.size {
      position = (place - delay).floor_mod(beats.size)
      beat = beats[position]
      <li class={beat.name} class.start={position == 0} class.sounding={current == position}>
        <Mark beat={beat}/>
        <span class="count">"{position + 1}"</span>
        <span class="sr-only">" {beat.label}"</span>
      </li>
    }
  </ol>
}

// The three kinds of beat differ in shape and size, so nobody has to tell them apart by color.
pub view Mark(beat: Beat) { <span class="mark {beat.name}"></span> }

pub view Legend() {
  <p class="legend">
    for beat in Beat.all.reversed() key beat {
      <span><Mark beat={beat}/> {beat.label}</span>
    }
  </p>
}
