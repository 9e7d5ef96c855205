// A cycle drawn as a flamenco clock, with its highest number at the top as 12 is on a clock's face.
import math { tau }
import ../../share/counting { Count }
import ../../share/cycle { Beat, Clap, Half }
import ../../share/overlay { Meeting, Overlay, Spot }

data Point { x: F64, y: F64 }

// The drawing's center is at (0, 0), and `position` counts from 0.
fn point_of(position: Int, count: Count, radius: F64, half: Half = :on_beat) -> Point {
  angle = tau * (F64(count.number_at(position)) + 0.5 * F64(Int(half))) / F64(count.size)
  Point { x: radius * angle.sin(), y: -radius * angle.cos() }
}

pub view Dial(beats: [Beat], count: Count, current: Int? = none) {
  <svg class="dial" viewBox="-100 -100 200 200" aria-hidden="true">
    <Ring beats={beats} count={count} radius={70.0}/>
    <Counts count={count}/>
    <Hand count={count} current={current}/>
  </svg>
}

// A spoke runs through each shared accent, and a dashed one through each beat that nobody fills.
pub view DoubleDial(overlay: Overlay, places: Count, current: Int?) {
  live spoke_width =
    min(19.0, (if overlay.has_ands() { 130.0 } else { 260.0 }) / F64(overlay.size()))

  <svg
    class="dial double"
    viewBox="-100 -100 200 200"
    aria-hidden="true"
    style.--spoke="{@spoke_width}px"
  >
    <Spokes spots={overlay.shared_accents()} count={places} meeting={:shared_accent}/>
    <Spokes spots={overlay.unfilled(:on_beat)} count={places} meeting={:gap}/>
    <Ring beats={overlay.first} count={places} radius={70.0}/>
    <g class="second-voice"><Ring beats={overlay.second} count={places} radius={47.0}/></g>
    <Counts count={places}/>
    <Hand count={places} current={current}/>
  </svg>
}

view Spokes(spots: [Spot], count: Count, meeting: Meeting) {
  for i, spot in spots key i {
    inner = point_of(spot.position, count, 42.0, half: spot.half)
    outer = point_of(spot.position, count, 75.0, half: spot.half)
    <line
      class={meeting.name}
      x1={inner.x.to_fixed(1)}
      y1={inner.y.to_fixed(1)}
      x2={outer.x.to_fixed(1)}
      y2={outer.y.to_fixed(1)}
    />
  }
}

// The accents are joined into a shape, which is the same wherever the count starts, only turned.
view Ring(beats: [Beat], count: Count, radius: F64) {
  live has_ands = cycle.has_ands(beats)
  live largest_dot = min(8.0, (if @has_ands { 1.6 } else { 2.6 }) * radius / F64(beats.size))

  <g class="ring">
    <circle class="track" r={radius}/>
    <polygon points={accent_corners(beats, count, radius)}/>
    for position, beat in beats key position {
      center = point_of(position, count, radius)
      <circle
        class="dot {beat.on_beat.name}"
        cx={center.x.to_fixed(1)}
        cy={center.y.to_fixed(1)}
        r={@largest_dot * dot_scale(beat.on_beat)}
      />
      if @has_ands {
        <Diamond
          clap={beat.on_and}
          center={point_of(position, count, radius, half: :on_and)}
          reach={0.85 * @largest_dot * dot_scale(beat.on_and)}
        />
      }
    }
  </g>
}

// `reach` is from the center to a corner.
view Diamond(clap: Clap, center: Point, reach: F64) {
  <path
    class="dot on_and {clap.name}"
    transform="translate({center.x.to_fixed(1)} {center.y.to_fixed(1)})"
    d="M {reach} 0 L 0 {reach} L {-reach} 0 L 0 {-reach} Z"
  />
}

table dot_scale(clap: Clap) -> F64 {
  :accented => 1.0
  :soft     => 0.6
  :silent   => 0.22
}

fn accent_corners(beats: [Beat], count: Count, radius: F64) -> Text {
  var corners = List<Text>()
  for position, beat in beats {
    for half in Half.all {
      if beat.at(half) != :accented { continue }
      corner = point_of(position, count, radius, half: half)
      corners.push("{corner.x.to_fixed(1)},{corner.y.to_fixed(1)}")
    }
  }

  corners.join(" ")
}

view Counts(count: Count) {
  <g class="counts" class.crowded={count.size > 16}>
    for position in 0..count.size {
      spot = point_of(position, count, 90.0)
      <text x={spot.x} y={spot.y} class.start={position == 0}>"{count.number_at(position)}"</text>
    }
  </g>
}

// The clock's hand points to the beat that's sounding, unless the form has just removed that beat.
view Hand(count: Count, current: Int?) {
  if current is some(position) and position < count.size {
    tip = point_of(position, count, 60.0)
    <line class="hand" x2={tip.x} y2={tip.y}/>
    <circle class="pivot" r="3"/>
  }
}
