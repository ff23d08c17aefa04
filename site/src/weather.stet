// The three nights to choose from, and the house that each one falls on.
import ./roof { Bay, Roof }

pub table Weather | title: Str         | leak_count: Int | window: Bay {
  shower          | "A passing shower" | 4               | 6
  downpour        | "A downpour"       | 7               | 9
  gale            | "The great gale"   | 9               | 4
}

// The bays are evenly spaced, and each height is in hands above the lowest eaves.
pub fn Weather.roof(self) -> Roof {
  match self {
    :shower => Roof([0, 6, 12, 18, 24, 30, 36, 30, 24, 18, 12, 6, 0], 2)
    :downpour => Roof([2, 11, 20, 29, 22, 15, 8, 17, 26, 35, 24, 13, 2], 3)
    :gale => Roof([0, 15, 24, 30, 36, 30, 24, 15, 6, 15, 24, 13, 2], 5)
  }
}
