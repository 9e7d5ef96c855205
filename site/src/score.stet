// Two patterns written one above the other, each with its own count.
import ../../share/counting { Count }
import ../../share/cycle
import ../../share/overlay { Overlay, Spot }
import ./strip { Mark }

pub view Score(overlay: Overlay, first: Count, second: Count, entrance: Spot, current: Int?) {
  // A line holds whole turns of the first pattern, about a dozen beats in all.
  live columns = min(overlay.size(), first.size * max(1, 12 / first.size))
  live places = first.over(overlay.size())

  // Half a beat later, the second's beats are on the ands, even if all its claps are then on beats.
  live with_ands = overlay.has_ands() or entrance.half == :on_and

  <ol
    class="score"
    class.with-ands={@with_ands}
    aria-label="The two patterns, beat by beat"
    style.--columns={@columns}
  >
    for i in 0..overlay.size() {
      for half in cycle.halves(@with_ands) key half {
        (above, below) = (overlay.first[i].at(half), overlay.second[i].at(half))
        meeting = overlay.meeting_at(i, half)
        <li class="{meeting.name} {half.name}" class.sounding={current == i and half == :on_beat}>
          // Once the first pattern repeats, its own count no longer says where a beat is.
          if overlay.size() > first.size { <span class="place">{@places.name_at(i, half)}</span> }
          <span class="first-voice">
            <Number count={first} spot={Spot { position: i % first.size, half }}/>
            <Mark clap={above} half={half}/>
          </span>
          <span class="second-voice">
            <Mark clap={below} half={half}/>
            <Number
              count={second}
              spot={Spot { position: i, half }.in_second(second.size, entrance)}
            />
          </span>
          <span class="sr-only">"{above.label} and {below.label}: {meeting.label}"</span>
        </li>
      }
    }
  </ol>
}

view Number(count: Count, spot: Spot) {
  <span
    class="count"
    class.start={spot == Spot { position: 0 }}
    class.off-beat={spot.half == :on_and}
  >
    {count.name_at(spot.position, spot.half)}
  </span>
}
