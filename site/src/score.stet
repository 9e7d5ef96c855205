// Two patterns written one above the other, each with its own count.
import ../../share/overlay { Overlay }
import ./strip { Mark }

pub view Score(overlay: Overlay, first_size: Int, second_size: Int, delay: Int, current: Int?) {
  // A line holds whole turns of the first pattern, about a dozen beats in all.
  live columns = min(overlay.size(), first_size * max(1, 12 / first_size))

  <ol class="score" aria-label="The two patterns, beat by beat" style.--columns={@columns}>
    for i, beat in overlay.first key i {
      (above, below) = (beat.on_beat, overlay.second[i].on_beat)
      meeting = overlay.meeting_at(i)
      <li class={meeting.name} class.sounding={current == i}>
        // Once the first pattern repeats, its own count no longer says where a beat is.
        if overlay.size() > first_size { <span class="place">"{i + 1}"</span> }
        <span class="first-voice">
          <Count position={i % first_size}/>
          <Mark clap={above}/>
        </span>
        <span class="second-voice">
          <Mark clap={below}/>
          <Count position={(i - delay).floor_mod(second_size)}/>
        </span>
        <span class="sr-only">"{above.label} and {below.label}: {meeting.label}"</span>
      </li>
    }
  </ol>
}

view Count(position: Int) {
  <span class="count" class.start={position == 0}>"{position + 1}"</span>
}
