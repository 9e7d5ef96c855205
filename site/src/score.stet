// Two patterns written one above the other, each with its own count.
import ../../share/cycle { Half }
import ../../share/overlay { Overlay }
import ./strip { Mark }

pub view Score(overlay: Overlay, first_size: Int, second_size: Int, delay: Int, current: Int?) {
  // A line holds whole turns of the first pattern, about a dozen beats in all.
  live columns = min(overlay.size(), first_size * max(1, 12 / first_size))
  live with_ands = overlay.has_ands()

  <ol
    class="score"
    class.with-ands={@with_ands}
    aria-label="The two patterns, beat by beat"
    style.--columns={@columns}
  >
    for i in 0..overlay.size() {
      for half in cycle.halves(@with_ands) key half {
        (above, below) = (overlay.first[i].at(half), overlay.second[i].at(half))
        meeting = overlay.meeting_at(i, half)
        <li class="{meeting.name} {half.name}" class.sounding={current == i and half == :on_beat}>
          // Once the first pattern repeats, its own count no longer says where a beat is.
          if overlay.size() > first_size { <span class="place">"{i + 1}{half.suffix}"</span> }
          <span class="first-voice">
            <Number position={i % first_size} half={half}/>
            <Mark clap={above} half={half}/>
          </span>
          <span class="second-voice">
            <Mark clap={below} half={half}/>
            <Number position={(i - delay).floor_mod(second_size)} half={half}/>
          </span>
          <span class="sr-only">"{above.label} and {below.label}: {meeting.label}"</span>
        </li>
      }
    }
  </ol>
}

view Number(position: Int, half: Half) {
  <span class="count" class.start={position == 0 and half == :on_beat}>
    "{position + 1}{half.suffix}"
  </span>
}
