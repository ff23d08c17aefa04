// The parts of the house that never move.
import ./layout { floor_edge, left_wall, right_wall, wall_foot }
import ./weather { Weather }

// What the candle can light.
pub view Inside(forecast: Weather) {
  live rafters = forecast.roof()

  <defs>
    <pattern id="planks" width="132" height="310" patternUnits="userSpaceOnUse">
      <rect width="132" height="310" fill="#6d492c"/>
      <rect x="44" width="44" height="310" fill="#634127"/>
      <rect x="88" width="44" height="310" fill="#765133"/>
      <path
        class="seam"
        d="M 1 0 v 310 M 44 0 v 310 M 88 0 v 310 M 0 90 h 44 m 0 130 h 44 m 0 -190 h 44"
      />
      <path
        class="grain"
        d="M 14 100 q 8 60 0 120 t 4 80 M 60 0 q -6 70 3 130 M 74 60 q 5 60 -2 140 M 104 50 q 9 80 0 150 M 120 170 q -6 60 0 120 M 28 150 a 3 7 0 1 0 1 0"
      />
    </pattern>
  </defs>
  <path d={layout.interior(@rafters)} fill="url(#planks)"/>
  <path d="M {left_wall} {wall_foot} H {right_wall} V {floor_edge} H {left_wall} Z" fill="#94693f"/>
  <path d="M {left_wall} {wall_foot - 4.0} H {right_wall}" stroke="#3d2715" stroke-width="10"/>
  for depth in [12.0, 27.0, 44.0] key depth.bits() {
    <path class="grain" d="M {left_wall} {wall_foot + depth} H {right_wall}"/>
  }
  <path class="rafter shadow" d={layout.roof_line(@rafters)}/>
  <path class="rafter" d={layout.roof_line(@rafters, above: 12.0)}/>
}

// What can be seen against the sky, even with no candle near.
pub view Outside(forecast: Weather) {
  live rafters = forecast.roof()
  live line = layout.roof_line(@rafters, above: 34.0)
  live left_top = layout.rafter_y(@rafters, 0) - 24.0
  live right_top = layout.rafter_y(@rafters, 12) - 24.0

  <g transform="translate({layout.x_of(2)} {layout.rafter_y(@rafters, 2) - 30.0})">
    <path
      class="masonry"
      d="M -26 20 V -92 h -6 v -12 h 12 v -22 h 15 v 22 h 10 v -28 h 15 v 28 h 12 v 12 h -6 V -20 Z"
    />
  </g>
  <path
    class="masonry"
    d="M {left_wall} {@left_top} V {floor_edge} H {right_wall} V {@right_top} h 18 V 690 H {left_wall - 18.0} V {@left_top} Z"
  />
  <path class="slates wet" d={@line} transform="translate(0 -3)"/>
  <path class="slates" d={@line}/>
  <path class="slates joints" d={@line}/>
  <g transform="translate({layout.x_of(forecast.window)} {layout.window_y})">
    <circle r="44" fill="#243654"/>
    <path
      class="streaks"
      d="M -18 -30 l -4 16 M 14 -34 l -3 12 M 28 -16 l -3 11 M -26 8 l -3 12 M -9 16 l -4 17 M 20 9 l -4 18"
    />
    <path class="window-frame" d="M -44 0 h 88 M 0 44 v -88 a 44 44 0 1 0 0.01 0"/>
  </g>
}
