// Sounds made visible, for anyone who's playing without them. They're drawn over the darkness.
import ./attic { Impact }
import ./events { Event }
import ./layout { floor_line, x_of }

const fade_ms = 900

pub view Echoes(events: [Event], now_ms: Int) {
  for index, landing in events key index {
    :landed(impact) = landing.what else continue
    age = F64(now_ms - landing.at_ms) / F64(fade_ms)
    if age >= 1.0 { continue }
    <g
      class="echo"
      transform="translate({x_of(landing.bay)} {floor_line})"
      opacity={1.0 - age * age}
    >
      <Echo impact={impact} age={age}/>
    </g>
  }
}

// A caught drop is a note, which climbs toward a line that stands for the brim.
view Echo(impact: Impact, age: F64) {
  if impact is :caught(item) | :overflowed(item) {
    <g class="voice-{item.kind.name}">
      <path d="M -14 -130 h 28"/>
      <g class="note" transform="translate(0 {-20.0 - 110.0 * item.fullness()})">
        <circle r={12.0 + 22.0 * age} opacity={1.0 - age}/>
        <ellipse class="head" rx="7" ry="5" transform="rotate(-20)"/>
        <path d="M 7 -2 v -24 q 2 7 9 10"/>
      </g>
    </g>
  }

  if impact is not :caught(_) {
    <g class="voice-floor">
      <ellipse rx={10.0 + 30.0 * age} ry={3.0 + 8.0 * age}/>
      <path d="M -9 -10 l -7 -10 M 0 -12 v -14 M 9 -10 l 7 -10"/>
    </g>
  }
}
