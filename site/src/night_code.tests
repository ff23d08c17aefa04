import random
import ./playthrough { Playthrough }
import ./presses { Errand }
import ./replay { Replay }

test "any diary reads back as it was written" (diary: Diary) { expect read(write(diary)) == diary }

// The text was worked out apart from this code. If it changes, old links open other nights.
test "the format is the one that links have been sent in" {
  entries = [
    Entry { gap_ms: 0, move: :press(:errand(:swap)) },
    Entry { gap_ms: 619, move: :press(:step(-1)) },
    Entry { gap_ms: 620, move: :press(:step(1)) },
    Entry { gap_ms: 17, move: :go(0, :mend) },
    Entry { gap_ms: 260, move: :go(4, :pour) },
    Entry { gap_ms: 3099, move: :go(12, none) },
  ]
  expect write(Diary { weather: :gale, number: 999_999, entries })
    == "gale-999999-00dzze0oH1sCIzzzzxzp.06a6968b"
  expect write(Diary { weather: :shower, number: 1 }) == "shower-1-.64034f9b"
}

test "a tip is written with a number that no other move has had" {
  entries = [0, 1239].map(gap_ms => Entry { gap_ms, move: :press(:errand(:tip)) })
  expect write(Diary { weather: :shower, number: 1, entries }) == "shower-1-o0zzxzz.8ccfec04"
}

fn spelled(move: Move) -> Text { spelling(Entry { gap_ms: 0, move }).utf8_lossy() }

test "every move has the characters that links have been sent with" {
  errands = [Errand.swap, :mend, :pour, :tip].map(errand => spelled(:press(:errand(errand))))
  expect errands == ["00", "A0", "K0", "o0z"]
  expect [spelled(:press(:step(-1))), spelled(:press(:step(1)))] == ["U0", "e0"]
  var clicks = ""
  for bay in 0..13 {
    for move in [Move.go(bay, :swap), :go(bay, :mend), :go(bay, :pour), :go(bay, none)] {
      clicks.add(spelled(move).strip_prefix("o0") else panic("it isn't written as a click"))
    }
  }

  expect clicks == "0123456789ABCDEFGHIJKLMNOPQRSTUVWXYZabcdefghijklmnop"
}

const letters = "abcdefghijklmnopqrstuvwxyzABCDEFGHIJKLMNOPQRSTUVWXYZ0123456789-_."

test "a code that's cut short, or has a character changed, isn't read" (diary: Diary, seed: u16) {
  code = write(diary)
  var rng = random.new(seed)
  for at in 0..code.size {
    pick = rng.below(letters.size)
    changed = code[..at] + letters[pick..pick + 1] + code[at + 1..]
    expect read(code[..at]) is none and (changed == code or read(changed) is none)
  }
}

test "a code with a true checksum is still refused if it isn't a night" {
  expect read(seal("gale-1-z00o0p")) is not none
  body = each(
    "",
    "gale",
    "gale-1",
    "fog-1-",
    "gale-0-",
    "gale-1000000-",
    "gale--1-",
    "gale-1-z",
    "gale-1-0",
    "gale-1-y0",
    "gale-1-o0",
    "gale-1-o0q",
    "gale-1-o0y",
    "gale-1-y00",
    "gale-1-0_",
    "gale-1-é",
    "gale-1-{"z".repeat(279)}00",
  )
  expect read(seal(body)) is none
}

test "whatever a made-up code holds, its night has all of the storm's rain" (picks: List<u8>) {
  entries = picks.map(pick => digit(pick % 60)).utf8_lossy()
  diary = read(seal("gale-7-{entries}")) else return
  tally = Replay(diary).morning.attic.tally()
  expect tally.on_roof == 0 and tally.in_vessels + tally.on_floor + tally.poured == 1464
}

// The worst that a keyboard can do: the arrows are held in turn all night long, and repeat thirty
// times a second after a delay. The rest of the 400 presses are errands.
test "400 presses leave 80 characters for an address, even if a key is held all night" {
  (holds, delay_ms, frame_ms) =
    (each(25, 55, 100, 200, 400), each(250, 300, 500, 660), each(7, 17, 33, 100, 143, 250))
  expect size_with_held_keys(holds, delay_ms, frame_ms, :swap) + 80 <= 2000

  // A tip takes a character more. That matters only when frames are so slow that each of a held
  // key's steps is a new walk, and so counts as a press.
  extra = if frame_ms == 143 { 400 - holds } else { 0 }
  expect size_with_held_keys(holds, delay_ms, frame_ms, :tip) + 80 <= 2000 + extra
}

fn size_with_held_keys(holds: Int, delay_ms: Int, frame_ms: Int, errand: Errand) -> Int {
  var played = Playthrough(:gale, 1), repeat_ms = 0
  for hold in 0..holds {
    step = Move.press(:step(if hold % 2 == 0 { 1 } else { -1 }))
    _ = played.make(step)
    repeat_ms = played.night.elapsed_ms + delay_ms
    while played.night.elapsed_ms < (hold + 1) * night_ms / holds {
      _ = played.advance(frame_ms)
      while repeat_ms <= played.night.elapsed_ms {
        repeat_ms += 33
        if played.night.walker.is_about_to_arrive() and played.night.waiting.is_empty() {
          _ = played.make(step)
        }
      }
    }

    for _ in 0..400 / holds - 1 { _ = played.make(:press(:errand(errand))) }
  }

  write(played.diary).size
}
