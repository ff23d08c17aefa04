// What's stored along the back wall. Each thing is a landmark by which to remember a leak.

pub view Clutter() {
  <g transform="translate(150 598)"><Trunk/><Cat/></g>
  <g transform="translate(322 598)"><RockingHorse/></g>
  <g transform="translate(484 598)"><Books/></g>
  <g transform="translate(720 598)"><DressForm/></g>
  <g transform="translate(882 598)"><Painting/></g>
  <g transform="translate(1040 598)"><Gramophone/></g>
}

// They're drawn over the darkness.
pub view CatsEyes() {
  <g transform="translate(174 520)">
    <g class="eyes"><ellipse cx="-5" rx="2.4" ry="1.9"/><ellipse cx="5" rx="2.4" ry="1.9"/></g>
  </g>
}

view Trunk() {
  <path fill="#35504a" d="M -56 0 v -46 q 0 -16 16 -16 h 80 q 16 0 16 16 v 46 Z"/>
  <path class="line" stroke="#1f302c" d="M -55 -42 h 110"/>
  <path
    fill="#8d6a35"
    d="M -38 0 v -62 h 9 v 62 Z M 29 0 v -62 h 9 v 62 Z M -6 -48 h 12 v 15 h -12 Z"
  />
}

view Cat() {
  <path
    fill="#1c1714"
    d="M -30 -62 q -4 -28 26 -28 q 10 0 16 4 l 1 -14 l 8 8 h 6 l 8 -8 l 3 20 q 0 10 -5 13 l 5 5 Z"
  />
  <path class="line thick" stroke="#1c1714" d="M -27 -66 q -14 8 -10 26 q 2 8 -5 10"/>
}

view RockingHorse() {
  <path class="line thick" stroke="#7d3329" d="M -52 -16 q 52 26 104 0"/>
  <path class="line thick" stroke="#bda783" d="M -20 -46 l -11 34 M 18 -46 l 12 34"/>
  <path
    fill="#bda783"
    d="M -30 -54 q 0 -12 16 -12 h 22 l 14 -28 l 3 -8 l 5 8 l 19 16 l -5 8 l -13 -5 l -4 24 q -2 10 -14 10 h -28 q -15 0 -15 -13 Z"
  />
  <path class="line thick" stroke="#3d2715" d="M 21 -94 l -14 24 M -30 -60 q -13 2 -13 22"/>
  <path fill="#7d3329" d="M -14 -67 h 20 v 9 q -10 12 -20 0 Z"/>
  <circle cx="32" cy="-85" r="1.8" fill="#3d2715"/>
}

view Books() {
  <path fill="#4e3420" d="M -36 0 v -52 h 72 v 52 Z"/>
  <path class="line" stroke="#805b37" d="M -34 -2 v -48 h 68 v 48 h -68 l 68 -48"/>
  <path fill="#7d3329" d="M -28 -52 v -12 h 54 v 12 Z"/>
  <path fill="#35504a" d="M -20 -64 v -10 h 50 v 10 Z"/>
  <path fill="#3c4668" d="M -24 -74 v -13 h 42 v 13 Z"/>
  <path class="line" stroke="#b08c46" d="M -12 -58 h 22 M -4 -69 h 18 M -10 -80 h 14"/>
}

view DressForm() {
  <path class="line thick" stroke="#33200f" d="M 0 -156 v 140 l -20 14 M 0 -16 l 20 14"/>
  <path
    fill="#9c6c66"
    d="M -7 -150 h 14 q 0 7 19 11 q 2 18 -12 38 q 14 16 14 36 h -56 q 0 -20 14 -36 q -14 -20 -12 -38 q 19 -4 19 -11 Z"
  />
  <path class="line" stroke="#c9ae62" d="M -9 -146 q -5 26 0 54 M 9 -146 q 5 16 2 34"/>
}

view Painting() {
  <g transform="rotate(3)">
    <path fill="#53707c" stroke="#a07c38" stroke-width="9" d="M -46 -6 v -96 h 92 v 96 Z"/>
    <path fill="#2c4a5c" d="M -42 -10 v -30 q 10 -7 21 0 t 21 0 t 21 0 t 21 0 v 30 Z"/>
    <path fill="#cdbf9f" d="M 1 -52 v -36 l 20 36 Z M -3 -52 v -28 l -14 28 Z"/>
    <path fill="#3d2715" d="M -22 -49 h 46 l -9 11 h -29 Z"/>
  </g>
}

view Gramophone() {
  <path class="line thick" stroke="#3d2715" d="M -26 -2 l 4 -42 h 44 l 4 42"/>
  <path fill="#6b2f22" d="M -26 -47 v -22 h 52 v 22 Z"/>
  <path
    fill="#a9833a"
    d="M 20 -69 q 12 -22 -6 -36 q -12 -10 -22 -36 l -28 40 q 30 -4 42 4 q 14 10 8 28 Z"
  />
  <ellipse
    rx="10"
    ry="25"
    fill="#6b4e1d"
    stroke="#c9a552"
    stroke-width="2"
    transform="translate(-22 -121) rotate(35)"
  />
}
