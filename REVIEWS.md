# Reviews

## 2027-01-08, of c9db7e4

Two small bugs, both in what the page shows. I found no lost or miscounted drop, no lost night, no panic, and no proved rule that fails in the browser. Bays are counted from 0 on the left.

### Bugs, worst first

1. **A new leak can wipe out a refusal's reason before it can be read.**
   - Input: begin "A passing shower", number 1, and at once press →, →, ↑, ↓.
   - Right: "There’s no hole above you. Stand right under one." stays up. README.md says that when a waiting press is refused, the reason stays "long enough to be read". The same keys 20 seconds into the night do leave it up.
   - Seen: the reason showed for 66 ms, in real time. "A slate gives way, to your right." then replaced it, and it never came back. It takes a leak that opens just after you've stopped walking.
2. **On a phone, a tap on a hole at the ridge can press "Show sounds".**
   - Input: at 375 by 600, begin "A downpour", number 2, and press ← twice, to stand in bay 7. At 3:25, tap the hole in bay 9, at the edge of the light.
   - Right: you walk there and patch it, as README.md says of a hole in the light. At 390 by 844 that's what happens.
   - Seen: the hole is under the top bar's button, so "Show sounds" comes on, and you stay where you are. It's the same at 390 by 664, 375 by 553 and 360 by 560. Walking there and tapping "Patch" is the way round it.

### For the owner to decide

I tried each gap that README.md names. These could hurt a player.

- **A tip that doesn't fit runs over, and the page may never say so.** In shower 1, press ↓, → five times, ↓. At 2:00, press ↓, ← seven times, T, ↓. Of the pot's 56 drops, 32 go on the floor. The waiting ↓ replaces the remark about that before it's drawn, with "The teacup is 100% full." "Show sounds" draws no tip, so a muted player has only the puddle and the ledger to go by. Should the spill be said, or the rest kept in hand? The second would change nights that have already been kept and sent.
- **Links with tips pass 2,000 characters at ordinary frame rates too.** README.md said that this takes seven frames a second. In the gale, number 1, hold ← and → in turn all night, 70 times, and click "Tip it in" 330 times, evenly spaced. At 60 frames a second, those 400 presses gave 2,084 characters before the address. With 50 and 350 it was 2,010, at 30, 60 and 125 frames a second. night_code.tests makes its tips in bunches, and stays under. Such a link still works, and the rule that a repeat which begins a new walk counts as a press does allow it. So I've corrected README.md, and don't count it as a bug.
- **Back can give up a night without asking.** Open one link, paste a second into that tab, choose "Try this night", begin, and go Back. The first link's morning shows, and Forward doesn't bring the night back.
- **If the browser stops the sound, nothing says so or how to get it back.** The night goes on, and keys and clicks leave it silent. Only pausing and carrying on brought it back.

Smaller things, outside what was asked for: T does nothing on a Russian keyboard layout. At 320 pixels wide the ledger's labels run together, and at 568 by 320 the errands' buttons run off the bottom of the screen. One best that's edited to 101 in storage hides the other storms' bests too.

### What I tried

All of it was on the built page, in Chromium. Nobody listened to it.

- Twelve whole nights of random keys, four in each storm, with frames of 1 to 250 ms, beside a separate model of the rules. They had 132 tips, of which 40 ran over. The ledger agreed at every frame, and so did the stains. Each night's link showed the same ledger at all 72 stops of the needle, and played back the same sounds at the same pitches.
- The ticket's cases 1 and 3. Double and triple clicks, a held Enter, Caps Lock, Escape over and over, and the buttons at 22 sizes of screen, by mouse and by touch.
- Links that are escaped, malformed, or have a query or a full stop added, and one pasted over a playback. A hand-made one with 100,000 waiting presses opened in a second.
- Two tabs that finish together, storage that's full and then freed, broken entries, dates in the years 0 and 9999, another time zone, and odd night numbers.

## 2027-01-08, a second review, of 223a7d0

Two more small bugs, both where the picture takes a press that wasn't meant for it. Again I found no miscounted drop, no lost night and no panic. The code hasn't changed since the review above, so its two bugs are still open.

### Bugs, worst first

1. **A double click on "Carry on" throws away the waiting presses.**
   - Input: at 1920 by 1080, begin "A passing shower", number 1, and at once press ↓, → five times, ↓, Esc. Double-click "Carry on".
   - Right: you walk on to bay 11 and set the pot down under the leak, as you do after a single click. README.md says that a pause keeps the waiting presses.
   - Seen: the second click acts on the attic behind the button. You stop in bay 7, still carrying the pot, and the leak drips on the floor. Nothing says that the ↓ was dropped. It's the same with a double tap at 768 by 1024, where you stop in bay 8 or 9. It didn't happen at 1280 by 800, 1440 by 900 or on a phone, where the button isn't over the picture.
2. **On a small phone held sideways, scrolling back to "Pause" does an errand.**
   - Input: by touch at 667 by 331, begin shower 1, and tap "Pick up the copper pot". The night has begun with the page scrolled down, so the clock, "Mute" and "Pause" are off the top. Swipe down from the middle of the attic to reach them.
   - Right: the page scrolls, and you still carry the pot. README.md gives errands to clicks, and this was a scroll.
   - Seen: the page scrolls, and "You set down the copper pot." It's the same at 640 by 304. Swiping on the sky beside the house is the way round it.

### For the owner to decide

- **On a narrow screen, the "Show sounds" strip hides holes that are in the light.** At 390 by 664, begin the gale, number 1, and at 3:30 tap "Mute". The holes in bays 3 and 5, on either side of you, are behind the strip's dark band. A tap on the strip goes through, and patched bay 5. It covers those two at 768 by 1024 too, the ridge's hole at 412 by 785, and none at 390 by 844. A muted player needs both the strip and the holes.
- **A press that comes just after a walk wipes out a waiting press's refusal.** In shower 1, at 12:05, press →, ↑, and then ↓ about 0.4 seconds later. "There’s no hole above you" showed for 211 ms. README.md promises the time to read it only beside presses that waited, but a player can hardly tell whether theirs did.
- **On a phone held sideways, "Watch the night" changes nothing that's in view.** At 844 by 340, the attic is off the top while the switch is on the screen, and the attic and the needle never fit together.

Smaller: in a light high-contrast theme, the chosen storm and any switch that's on are pale orange on white, and the score's legend loses its colors.

### What I tried

All of it was on the released page, in Chromium, with real key, mouse and touch events. Nobody listened to it.

- A whole gale of random keys in real time, with real Web Audio and the processor slowed four times, and then a minute of watching it. It reached morning in 173 seconds. None of its 1,861 sounds was scheduled in the past, the output peaked at 0.82 of full scale, and the heap was 7 MB at morning.
- Leaving for another page and coming Back, both in mid-night and after playing more nights in a fresh copy of the page. The night came back paused, with its waiting press, and no best or past night was overwritten.
- Sixteen nights in a row at a phone's size. The list kept the right thirteen, and each row opened the ledger that was played.
- The keys after the focused button or row has gone, several refusals at once on small screens, and a click on the score at each hour.
- A link through /index.html, which works. The site is blank if it's served from a subfolder, as Stet's guide says of any site with no `base`.
