// How well a night went.
import ./attic { Attic }

pub type Percent = Int where 0 <= it <= 100

// It's rounded down, so that only a dry floor scores 100.
pub fn percent_kept_off_floor(water: Attic) -> Percent {
  spec kept = water.rained - water.spots.sum(spot => spot.spilled)
  claim if water.rained > 0 {
    result * water.rained <= 100 * kept < (result + 1) * water.rained
  }

  // Nobody is told that there's not a mark on a ceiling that has a stain.
  claim (result == 100) == every spot in water.spots { spot.spilled == 0 }

  share(water.rained - water.tally().on_floor, water.rained)
}

fn share(part: Int, whole: Int) -> Percent {
  if whole == 0 { 100 } else { part * 100 / whole }
}

pub table headline(percent: Percent) -> Str {
  100     => "Not a mark on it"
  92..=99 => "Nobody will ever notice"
  80..=91 => "A lick of paint will do"
  55..=79 => "It looks rather like a map"
  else    => "Send for the plasterer"
}

pub fn against(target: Percent, percent: Percent) -> Text {
  if percent > target {
    "Your {percent}% beat {target}%."
  } else if percent == target {
    "Your {percent}% matched {target}%."
  } else {
    "Your {percent}% fell short of {target}%."
  }
}

expect [14, 15, 16].map(percent => against(15, percent))
  == ["Your 14% fell short of 15%.", "Your 15% matched 15%.", "Your 16% beat 15%."]

expect [share(999, 1000), share(1000, 1000), share(0, 7), share(0, 0)] == [99, 100, 0, 100]
