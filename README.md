# Attic in the Rain

A three-minute game that you play by ear. The power is out, the roof is leaking, and your candle lights only a little of the attic. Each leak drips in its own rhythm, and each of your five vessels has its own voice, whose note climbs as it fills. In the morning you see the stains on the ceiling below, and the night written out as a score that you can play back. The page synthesizes all of its sound.

It's written in Stet, whose pages are experimental. It needs Node 22.15 or later, and its tests need Chromium.

    stet run --watch    # serves the page, and prints its address
    stet test           # runs the tests
    stet prove          # proves the claims
    stet release        # writes the site to site/dist

## How to play

Choose one of three storms. The leaks are in new places each time.

| To | Press | Or click |
|-|-|-|
| Walk | ← → | where you want to go |
| Pick up, set down or swap | ↓ | a vessel in the light, or your own spot |
| Go to the window and pour | P | the window |
| Patch a hole, or pry the patch off | ↑ | a hole or a patch in the light |
| Pause, and read the help | Esc | Pause |

Sounds come from the left or right of your candle, and grow louder as you near them. A dull tap is a drip on the floor, a gulp is a vessel that's at least three quarters full, and a splash is one that's running over. **Show sounds** draws them in the dark, so you can play without hearing.

The worse storms have more leaks than you have vessels. A patch doesn't stop any water, but it can join two leaks over one pail.

## The rules, and what's proved

**Every drop is counted on the roof, in a vessel, on the floor or poured away.** It's proved that those four always add up to the rain so far. A drop that lands goes into the vessel on that spot if there's room, and otherwise onto the floor there. Carrying spills nothing, and pouring moves just what the vessel held (attic.stet).

**A vessel's pitch always rises with its level.** It's proved that any fuller level has a strictly higher pitch, and that a drop that's caught reports the new one (vessel.stet, attic.stet). The note that's made for a fuller vessel is the same sound, tuned higher (mix.stet). That the page sends those notes to the speaker is only tested.

**Blocked water moves to the next opening downhill, and never runs uphill.** For a roof of any shape, it's proved that on each pulse a blocked drop moves to a lower place beside it, on its way to the first opening down the slope, and that all other drops fall straight down. A patch closes its own hole, and no other (roof.stet, drop.stet, attic.stet).

**Only tested:** the rhythms, walking and errands, the controls, pausing, the figures and drawings on the page, the score and its playback, the saved records, the stereo positions, and that each voice's samples are loudest at its note. A simple simulated player checks that each storm is harder than the last.

**Neither:** no test hears what Web Audio finally plays. Its level and timing were measured over one whole night in Chromium, but nobody has listened to it, and it hasn't been tried in another browser.

## Where the brief was silent

- A falling drop counts as on the roof until it lands.
- The eaves and the valleys are always open, and can't be patched. So blocked water always comes out somewhere indoors.
- From a ridge, water takes the steeper side, or the left if they're alike.
- Pitch climbs a pentatonic scale, and bends up a few cents for each drop between its notes. A full vessel stays at its top note.
- Water that has reached the floor stays there.
- Leaving the tab pauses the night. Only each storm's best result outlasts a reload.
- Muting turns on Show sounds, and playing the score back turns the sound on again.

## The code

It's all in site/src.

| | |
|-|-|
| The rules, with no vars or views | vessel, roof, drop, attic, tempo, weather, storm, walker, night, verdict |
| The sound | synth and sounds make samples, mix and piece choose what's heard, and speaker plays it |
| The state and the input | game, frames, records, keys, pointer |
| The attic | scene, layout, house, clutter, figure, crockery, water, echoes |
| The rest of the page | app, evening, top_bar, controls, words, ledger, pause, morning, bedroom, score |

It uses Stet's look, icons, dialog and shortcuts. It leaves out toasts, since remarks come every second or two, and each should replace the last without covering the attic. It leaves out data_table, since the ledger is one sum of five figures, and has no rows.
