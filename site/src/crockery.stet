// The drawings of the vessels. Each stands on the origin, and is cut away to show its water.
import ./vessel { Kind, Vessel }

// The hollow of every vessel begins this far above its foot.
const base = 4.0

table depth(kind: Kind) -> F64 {
  :cup   => 22.0
  :jar   => 42.0
  :pot   => 34.0
  :crock => 58.0
  :pail  => 58.0
}

table hollow(kind: Kind) -> Literal {
  :cup   => "M -17 -26 h 34 q -1 22 -17 22 q -16 0 -17 -22 Z"
  :jar   => "M -11 -46 h 22 q 0 5 4 7 v 31 q 0 4 -4 4 h -22 q -4 0 -4 -4 v -31 q 4 -2 4 -7 Z"
  :pot   => "M -24 -38 h 48 v 27 q 0 7 -7 7 h -34 q -7 0 -7 -7 Z"
  :crock => "M -13 -62 h 26 q -3 9 5 15 q 15 16 -4 43 h -28 q -19 -27 -4 -43 q 8 -6 5 -15 Z"
  :pail  => "M -27 -62 h 54 l -7 58 h -40 Z"
}

// Its handles, rim or saucer.
table trim(kind: Kind) -> Literal {
  :cup   => "M 19 -22 q 12 -2 8 8 q -3 5 -12 5 M -22 -3 q 22 6 44 0"
  :jar   => "M -15 -49 h 30"
  :pot   => "M -27 -31 h -8 v 6 h 8 M 27 -31 h 8 v 6 h -8 M -29 -41 h 58"
  :crock => "M 15 -56 q 22 0 11 22 M -18 -65 h 36"
  :pail  => "M -29 -62 q 29 -46 58 0 M -32 -65 h 64"
}

// How far above the floor a drop meets the water.
pub fn surface_height(item: Vessel) -> F64 { base + depth(item.kind) * item.fullness() }

pub view Hollows() {
  <defs>
    for kind in Kind.all {
      <clipPath id="hollow-{Int(kind)}"><path d={hollow(kind)}/></clipPath>
    }
  </defs>
}

pub view Picture(item: Vessel) {
  live kind = item.kind
  live surface = surface_height(item)

  <g class="vessel {@kind.name}">
    <path class="trim" d={trim(@kind)}/>
    <path class="wall" d={hollow(@kind)}/>
    <g clip-path="url(#hollow-{Int(@kind)})">
      <rect class="water" x="-32" y={-@surface} width="64" height={@surface - base}/>
      if item.level > 0 { <path class="surface" d="M -32 {-@surface} h 64"/> }
      <path class="glint" d="M -9 -70 v 70"/>
    </g>
  </g>
}
