// The things that catch drips, and the note that each one rings at.

// On its way from empty to full, every vessel climbs this many notes of the scale.
const notes_to_brim = 8

// Between two of those notes, the drops bend the pitch up by a total of just under this many cents.
const bend = 36

// Notes are counted up the scale from a low A.
pub table Kind | label: Str   | drops_per_note: Int | lowest_note: Int {
  cup          | "teacup"     | 3                   | 13
  jar          | "jam jar"    | 5                   | 11
  pot          | "copper pot" | 7                   | 8
  crock        | "clay crock" | 9                   | 6
  pail         | "tin pail"   | 12                  | 4
}

// How many drops it holds.
pub fn Kind.capacity(self) -> Int { @drops_per_note * notes_to_brim }

// The level is a number of drops.
pub data Vessel { kind: Kind, level: Int = 0 } where 0 <= level <= kind.capacity()

pub fn Vessel.is_full(self) -> Bool { @level == @kind.capacity() }

pub fn Vessel.is_nearly_full(self) -> Bool { @level * 4 >= @kind.capacity() * 3 }

// From 0 when it's empty to 1 when it's full.
pub fn Vessel.fullness(self) -> F64 { F64(@level) / F64(@kind.capacity()) }

// The pitch in cents above the low A. It lingers near each note of a pentatonic scale, so that
// vessels at any levels are in tune with each other, but no drop leaves it where it was.
pub fn Vessel.pitch(self) -> Int {
  per_note = @kind.drops_per_note
  note = @kind.lowest_note + @level / per_note
  cents_of_note(note) + (@level % per_note) * (bend / per_note)
}

fn cents_of_note(note: Int) -> Int { note / 5 * 1200 + cents_in_octave(note % 5) }

// The scale is A, C, D, E and G.
table cents_in_octave(degree: Int) -> Int {
  0    => 0
  1    => 300
  2    => 500
  3    => 700
  else => 1000
}

pub proof fn pitch_rises_with_level(lower: Vessel, higher: Vessel) {
  require lower.kind == higher.kind and lower.level < higher.level
  claim lower.pitch() < higher.pitch()
}
