// The person in the nightshirt.
import ./layout
import ./walker { Walker }

// The flame is this far above the floor.
pub const candle_height = 128.0

// They stand a little short of their bay, so that they don't hide what's in it.
const setback = 48.0

// Whether a point in the picture is on the person, or on the floor in front of them.
pub fn covers(person: Walker, x: F64, y: F64) -> Bool {
  middle = layout.x_at(person.position()) + if person.faces_left { setback } else { -setback }
  (x - middle).abs() < 27.0 and y > layout.floor_line - 160.0
}

pub view Figure(person: Walker, children: view()) {
  live facing = if person.faces_left { -1 } else { 1 }

  <g
    class="figure"
    class.walking={not person.has_arrived()}
    transform="translate({layout.x_at(person.position())} {layout.floor_line - 12.0}) scale({@facing} 1)"
  >
    <g transform="translate({-setback} 0)">
      <ellipse rx="32" ry="5" fill="#1d1007" opacity="0.4"/>
      <path class="slipper back" d="M -12 -16 h 7 v 9 q 13 0 13 7 h -20 Z"/>
      <path class="slipper" d="M 3 -16 h 7 v 9 q 13 0 13 7 h -20 Z"/>
      <g class="body">
        <path d="M -10 -104 q -13 20 -17 88 q 26 9 52 0 q -3 -62 -14 -88 Z" fill="#f3e6cb"/>
        <path
          class="stripes"
          d="M -6 -100 q -9 30 -11 86 M 0 -100 q -3 40 -4 87 M 5 -100 q 4 40 4 87 M 10 -96 q 8 40 10 81"
        />
        <Head/>
        <path class="sleeve" d="M 0 -92 q 13 15 26 2"/>
        <g transform="translate(35 -94)"><Candle/></g>
        <path class="sleeve" d="M -6 -88 q -2 22 16 28"/>
        <g transform="translate(34 -26) scale(0.8)">children()</g>
        <circle cx="14" cy="-59" r="5.5" fill="#eab88c"/>
      </g>
    </g>
  </g>
}

view Head() {
  <circle class="face" cx="2" cy="-117" r="16" fill="#f2c59a"/>
  <circle cx="18" cy="-115" r="4" fill="#f2c59a"/>
  <circle cx="6" cy="-111" r="4" fill="#e8927c" opacity="0.6"/>
  <circle cx="11" cy="-119" r="1.8" fill="#33200f"/>
  <path d="M -14 -120 q -4 10 3 15 q 5 -6 4 -16 Z" fill="#d9d2c5"/>
  <path d="M 16 -128 q -8 -22 -28 -15 q -18 7 -22 33 q 9 -14 19 -11 Z" fill="#5f83b0"/>
  <path
    d="M 16 -127 q -16 -2 -30 7"
    fill="none"
    stroke="#41618c"
    stroke-width="6"
    stroke-linecap="round"
  />
  <circle cx="-34" cy="-107" r="4.5" fill="#d9a441"/>
}

view Candle() {
  <circle cx="-7" cy="3" r="5.5" fill="#f2c59a"/>
  <path d="M -10 -3 h 22 q -2 6 -11 6 q -9 0 -11 -6 Z" fill="#d9a441"/>
  <rect x="-2.5" y="-20" width="7" height="17" rx="1.5" fill="#fff5e0"/>
  <g class="flame">
    <circle cx="1" cy="-29" r="15" fill="#ffd98a" opacity="0.22"/>
    <path d="M 1 -40 q 10 16 0 19 q -10 -3 0 -19 Z" fill="#ffc94d"/>
    <path d="M 1 -32 q 5 9 0 10 q -5 -1 0 -10 Z" fill="#fffbe8"/>
  </g>
}
