// What's written in a night's diary. replay.tests checks that it replays as the night that it was.
import random { Rng }
import test_tabs { BrowserTab, css, open_tab, wait }
import ./helpers { Ear, begin, clock, copy_link, ledger, morning_of, play_back, played_so_far }
import ./mix { Cue }
import ./sounds { Sound }
import ./speaker { Speaker }

test "a held key is one entry, all the way to the wall and against it" {
  var played = Playthrough(:gale, 1)
  for _ in 0..1000 {
    if played.night.walker.is_about_to_arrive() { _ = played.make(:press(:step(1))) }
    _ = played.advance(33)
  }

  expect played.diary.entries == [Entry { gap_ms: 0, move: :go(12, none) }]
}

const names = ["left", "right", "left", "right", "down", "down", "up", "p", "t", "backspace"]

fn fidget(tab: BrowserTab, edit rng: Rng) {
  match rng.below(10) {
    0 => {
      name = names[rng.below(2)]
      tab.key_down(name)
      for _ in 0..rng.below(8) {
        wait(90ms)
        tab.key_repeat(name)
      }

      tab.key_up(name)
    }
    1 => tab.click(css(".errands button:nth-child({1 + rng.below(4)})"))
    2 if tab.count("Call off") == 1 => tab.click("Call off")
    else => tab.press(names[rng.below(names.size)])
  }
}

// The playback is heard from the middle of the attic, so only its loudness and its side differ.
fn notes(heard: [Cue]) -> List<(Sound, Int, Int)> {
  heard.filter(cue => cue.sound is not :hum | :bird).map(cue => (cue.sound, cue.cents, cue.at_ms))
}

// Clicks on the picture would make this take minutes, so site/test/browse.mjs has those.
test "400 presses at a changing frame rate fit in a link, which is that night at every hour"
    with test_tabs, Speaker = Ear {} {
  set_time_limit(240s)
  mine = begin(storm: "The great gale")
  var rng = random.new(7), presses = 0, ledgers = List<Text>()
  for hour in 1..=6 {
    while not clock(mine).ends_with(":55") {
      mine.set_frame_rate([4, 5, 7, 9, 13][rng.below(5)])
      for _ in 0..min(1 + rng.below(3), 400 - presses) {
        fidget(mine, edit rng)
        presses += 1
      }

      wait(Duration.from_ms(rng.below(1200)))
    }

    if hour is 2 | 4 {
      mine.press("escape")
      wait(5s)
      mine.press("enter")
    }

    // A frame this short comes before the pulse after the hour.
    mine.set_frame_rate(10)
    while clock(mine) != "{hour}:00" { wait(100ms) }
    ledgers.push(ledger(mine))
  }

  heard = notes(played_so_far())
  wait(2s)
  (address, morning) = (copy_link(mine), morning_of(mine))
  expect presses == 400 and (mine.copied() else "").size <= 2000
  mine.close()

  theirs = open_tab(address, browser: "friend")
  expect morning_of(theirs) == morning and notes(play_back(theirs)) == heard
  theirs.click("Watch the night")
  for index, drops in ledgers {
    theirs.type("Time of night", "{12 * (index + 1)}")
    expect ledger(theirs) == drops
  }

  expect theirs.texts(css(".ledger dd"))[3] != "0" and heard.any(note => note.0 == :slosh)
}
