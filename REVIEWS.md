# Reviews

## 2027-01-08, of c9db7e4

Two small bugs, both in what the page shows. I found no lost or miscounted drop, no lost night, no panic, and no proved rule that fails in the browser. Bays are counted from 0 on the left.

### Bugs, worst first

1. **A new leak can wipe out a refusal's reason before it can be read.**
   - Input: begin "A passing shower", number 1, and at once press →, →, ↑, ↓.
   - Right: "There’s no hole above you. Stand right under one." stays up. README.md says that when a waiting press is refused, the reason stays "long enough to be read". The same keys 20 seconds into the night do leave it up.
   - Seen: the reason showed for 66 ms, in real time. "A slate gives way, to your right." then replaced it, and it never came back. It takes a leak that opens just after you've stopped walking.
2. **On a phone, a tap on a hole at the ridge can press "Show sounds".**
   - Input: at 375 by 600, begin "A downpour", number 2, and press ← twice, to stand in bay 7. At 3:25, tap the hole in bay 9, at the edge of the light.
   - Right: you walk there and patch it, as README.md says of a hole in the light. At 390 by 844 that's what happens.
   - Seen: the hole is under the top bar's button, so "Show sounds" comes on, and you stay where you are. It's the same at 390 by 664, 375 by 553 and 360 by 560. Walking there and tapping "Patch" is the way round it.

### For the owner to decide

I tried each gap that README.md names. These could hurt a player.

- **A tip that doesn't fit runs over, and the page may never say so.** In shower 1, press ↓, → five times, ↓. At 2:00, press ↓, ← seven times, T, ↓. Of the pot's 56 drops, 32 go on the floor. The waiting ↓ replaces the remark about that before it's drawn, with "The teacup is 100% full." "Show sounds" draws no tip, so a muted player has only the puddle and the ledger to go by. Should the spill be said, or the rest kept in hand? The second would change nights that have already been kept and sent.
- **Links with tips pass 2,000 characters at ordinary frame rates too.** README.md said that this takes seven frames a second. In the gale, number 1, hold ← and → in turn all night, 70 times, and click "Tip it in" 330 times, evenly spaced. At 60 frames a second, those 400 presses gave 2,084 characters before the address. With 50 and 350 it was 2,010, at 30, 60 and 125 frames a second. night_code.tests makes its tips in bunches, and stays under. Such a link still works, and the rule that a repeat which begins a new walk counts as a press does allow it. So I've corrected README.md, and don't count it as a bug.
- **Back can give up a night without asking.** Open one link, paste a second into that tab, choose "Try this night", begin, and go Back. The first link's morning shows, and Forward doesn't bring the night back.
- **If the browser stops the sound, nothing says so or how to get it back.** The night goes on, and keys and clicks leave it silent. Only pausing and carrying on brought it back.

Smaller things, outside what was asked for: T does nothing on a Russian keyboard layout. At 320 pixels wide the ledger's labels run together, and at 568 by 320 the errands' buttons run off the bottom of the screen. One best that's edited to 101 in storage hides the other storms' bests too.

### What I tried

All of it was on the built page, in Chromium. Nobody listened to it.

- Twelve whole nights of random keys, four in each storm, with frames of 1 to 250 ms, beside a separate model of the rules. They had 132 tips, of which 40 ran over. The ledger agreed at every frame, and so did the stains. Each night's link showed the same ledger at all 72 stops of the needle, and played back the same sounds at the same pitches.
- The ticket's cases 1 and 3. Double and triple clicks, a held Enter, Caps Lock, Escape over and over, and the buttons at 22 sizes of screen, by mouse and by touch.
- Links that are escaped, malformed, or have a query or a full stop added, and one pasted over a playback. A hand-made one with 100,000 waiting presses opened in a second.
- Two tabs that finish together, storage that's full and then freed, broken entries, dates in the years 0 and 9999, another time zone, and odd night numbers.
