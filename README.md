# Attic in the Rain

A three-minute game that you play by ear. The power is out, the roof is leaking, and your candle lights only a little of the attic. Each leak drips in its own rhythm, and each of your five vessels has its own voice, whose note climbs as it fills. In the morning you see the stains on the ceiling below, and the night written out as a score that you can play back, watch, try again or send to a friend. The page synthesizes all of its sound.

It's written in Stet, whose pages are experimental. It needs Node 22.15 or later, and its tests need Chromium.

    stet run --watch      # serves the page, and prints its address
    stet test --scripts   # runs the tests, and the scripts that drive the built page
    stet prove            # proves the claims
    stet release          # writes the site to site/dist

## How to play

Choose one of three storms, and a night's number from 1 to 999999. Those two settle the leaks, for anyone. The number is drawn at random unless you type one. **How to play**, on the first screen, shows the help and starts nothing.

| To | Press | Or click |
|-|-|-|
| Walk | ← → | where you want to go |
| Pick up, set down or swap | ↓ | a vessel in the light, or your own spot |
| Go to the window and pour | P | the window |
| Tip your vessel into the one where you stand | T | Tip it in |
| Patch a hole, or pry the patch off | ↑ | a hole or a patch in the light |
| Call off all that's waiting | Backspace, and the walk goes on | Call off, or somewhere else to go |
| Pause, and read the help | Esc | Pause |

You can press ahead. An errand that you ask for during a walk, by key or by button, waits its turn, and so does ← or → while anything is waiting. A pour waits until you reach the window. Each press then acts as if you'd made it just as the one before it finished, and if it's refused, the rest go on. A held key's repeats never wait. The waiting presses are counted and shown in order above the buttons, in a row that scrolls if it's long, beside **Call off**. A pause keeps them, and morning or giving up drops them.

A refusal's reason, and the remark of a tip that spills, stay for two and a half seconds beside whatever is said next. A pause doesn't count toward that, and if morning comes first they're shown there. One that's given again is shown once, and its time starts afresh. Any other remark is replaced by the next.

A tip empties the vessel that you carry into the one that stands in your bay, under the window too. You keep yours, and the other stays where it is. You hear a slosh, and that one rings at its new level. Tipped water isn't poured away, and gets no dots in the score. Water is tipped only when you ask, once for each press, and a night with no tip in it plays as it always has.

Clicks on the picture never tip, and never queue. One that asks for an errand, or for a walk somewhere else, takes the place of all that's waiting. After a click or a tap that begins the night or carries it on, another on that spot does nothing for half a second. Keys, and clicks anywhere else, work at once.

A tap does what a click does, once the finger lifts, and is for whatever the finger landed on. A swipe, a pinch or two fingers at once ask for nothing, and leave what's waiting alone. On a phone held sideways, the whole night's page fits without scrolling.

Sounds come from the left or right of your candle, and grow louder as you near them. A dull tap is a drip on the floor, a gulp is a vessel that's at least three quarters full, and a splash is one that's running over. **Show sounds** draws them in the dark, so you can play without hearing. A narrow screen shows only part of the attic, so it also gets a strip of the whole attic's sounds. The attic shrinks if it must, so that neither the strip, the clock nor the top buttons cover a hole or a patch.

The worse storms have more leaks than you have vessels. A patch doesn't stop any water, but it can join two leaks over one pail.

## After the night

- **Try this night** leads to the first screen with the morning's storm and number, and its percentage as the one to beat. The next morning says how you did. Changing the storm or the number drops that target, and so do **Another night** and giving up, which draw a new number.
- **Past nights**, on the first screen, lists the latest ten nights that you played to morning, and each storm's driest however old. Of two with the same percentage, the earlier is the driest. Only a night that you play to morning changes that list or your bests. An unreadable night costs no other, and if the browser won't save, the morning says so.
- **Watch the night** puts the attic, wholly lit, in place of the ceiling. It shows the moment at the score's needle, with that moment's clock and ledger.
- **Copy link** gives an address that opens this morning in any browser, marked as shared, and without calling its percentage or its score yours. The whole night is in the link, so there's no server. One of 400 presses and clicks fits in 2,000 characters, though holding an arrow can add to that, and longer ones work too. A link that's cut short, or has a character changed, is called damaged.

A night that's kept, watched or sent is the one that was played, drop for drop and note for note. Whatever a link or the browser's storage holds, a night that's shown obeys the rules below.

## The rules, and what's proved

The attic is a row of thirteen *bays*. Water moves on each *pulse* of the music, which comes every 150 ms. An *errand* is picking up, setting down, pouring, tipping, patching or prying. An *event* is the night's report of one thing that happened, such as a drip or an errand, and the sounds and the score are made from those. The names in parentheses are the files that have the claims.

Two things are only tested, for every rule below. One is that each key, button or click asks for the right thing, just once. The other is that the page shows and plays what the rules give it.

### Every drop is counted on the roof, in a vessel, on the floor or poured away

Proved (attic, night, walker, account, verdict):

- Those four always add up to the rain so far. None is negative, and each counts just the drops that are in its place.
- A drop that lands goes into the vessel on that spot if there's room, and otherwise onto the floor there, where it stays.
- There's always one vessel of each kind, and it stays where it's put until you ask for it there. Picking one up or setting it down spills nothing.
- Pouring moves just what the vessel held, and happens only when you've asked for it and are at the window.
- A tip empties the vessel that you carry into the one that stands in your bay, and moves neither. That one takes all that it has room for, and only the rest reaches the floor there. None counts as poured away, and no other bay changes.
- The events report every drop that's caught, spilled, tipped or poured, and no others.
- The morning's percentage is the share of the rain that's off the floor, rounded down, and is 100 only if the floor is dry.

Only tested: where the leaks open and when they drip, and that the rafters have drained by morning.

### A vessel's pitch always rises with its level

Proved (vessel, attic, night, account, mix, schedule):

- Any fuller level has a strictly higher pitch.
- An event gives a vessel's true level. For one that catches a drop or is tipped into, that's the new level.
- A pulse reports each drip as striking the vessel in its bay, or the floor if there's none.
- When a vessel catches a drop, runs over, is tipped into, is lifted or is set down, the event has one note, in that vessel's voice and at that level's pitch.
- A drip has a gulp just when it's caught at three quarters full or more, a splash just when it runs over, and a tap just when there's no vessel.
- A tip has one slosh, which nothing else has, and never the sound of a pour. It has a splash just when it runs over.
- An errand that's repeated in one instant is still heard at least once, and no drip or spill is left out with the repeats.
- An event's sounds are never given zero volume, and from half a bay away or more they're panned to its side.
- Sounds start in the order that they're sent to the speaker. One that's due in the next 120 ms starts right on the beat, unless that would break the order, as it can after a slow frame.

Those proofs are about which sounds are chosen and when, and not about what you hear. Only tested:

- Each pulse's events are passed on unchanged, and lifting and setting down are reported.
- At nine frames a second or more, the beat slips by 60 ms at most, in all.
- Each voice is loudest at its own note, and the browser plays it so.

For what you hear, site/test/listen.mjs plays the built page in Chromium and records it. It measures each empty vessel's note and voice, each of a teacup's notes, gulps and splashes until it runs over, the rain between them, the beat, the loudness in each ear, a tip's note and slosh, a run of errands, muting, and an interruption.

### Blocked water moves to the next opening downhill, and never runs uphill

Proved (roof, drop, attic, night, walker, water):

- For a roof of any shape, a pulse moves each blocked drop to a lower place beside it, on its way to the first opening down the slope. All other drops fall straight down.
- The openings are just the unpatched holes and the low points, and the roof never changes shape.
- A crack, a patch or a pry changes its own bay, and no other.
- A patch goes on or comes off only when you've asked for it, right above you. The storm never moves one.
- If you're under a hole on a slope with a patch to spare when its turn comes, asking does patch it. There are never more patches than the night began with.
- Patching or prying never shifts a drop in the picture.

Only tested: that a night runs each of its pulses once, and that a drop is drawn going down.

### Every errand is done or refused just once, in order, and only where you stand

Proved (night, turns, walker):

- An errand joins the end of the queue, and so does a step if anything is waiting. Nothing else joins it, and no press overtakes another.
- Each errand in the queue is done or refused once, in order, or is still waiting. Only calling them off, going somewhere else or morning drops any.
- The presses wait for the walk to end, and none is left waiting while you stand still. Calling them off leaves the walk as it was.
- Nothing is lifted, set down, poured, tipped, patched or pried except by one of those errands, in the bay where you're standing. One that's refused changes nothing.
- When a tip's turn comes, it's done just if you carry some water and a vessel stands there.

Only tested: where a waiting step leads, and that each press's turn comes at the very moment that the last is finished. For that, night.tests compares a rush of random presses, at any frame rate, with a player who waits for each. Pausing and giving up are only tested too.

### Every refusal, and every tip that spills, is said for long enough to read

Proved (bad_news):

- A remark that's been noted as bad news is listed for at least two seconds of the night from when it was last made, whatever is noted after it, and for less than four. None is listed twice.

Only tested: that each refusal and spill is noted, what's shown beside them, and what becomes of them in a pause or at morning. For that, bad_news.tests presses keys at random, and reads the page after every key and frame.

### Only what's meant for the attic starts a walk or an errand, or drops what's waiting

This is only tested, in Chromium. second_click.tests tries double clicks and taps on each way into the night, and touch.tests tries swipes, pinches and taps.

### A night that's kept, watched or sent is the one that was played

A night is kept and sent as its *diary*: the storm, the number, and each move with its time. A link holds the diary as a *code*. Every morning, and every moment that's watched, is made by playing a diary through the rules above. Nothing else about a night is read from a link or from storage but its date and its place in the list, so what's proved above about the attic holds for any night that's shown.

Proved (diary, playthrough, replay, night_code):

- Any diary gives a whole night of its storm, up to morning. Its events report each drop of each stain, and no other spill.
- A moment that's watched has the time that was asked for on its clock.
- A diary's code reads back as that diary. One that's cut short anywhere, or has any one character changed to another of ASCII's, isn't read.
- A played night's code takes at most 303 characters, plus three for each move. That's 1,503 for 400 moves.

**The rule in the heading is itself only tested:** no claim says that replaying a diary gives the night that was played. For that, replay.tests compares every event and every frame of random nights, and playthrough.tests and site/test/browse.mjs play a gale on the page and open its link elsewhere. The address round the code is only tested too, and so is the length of a link with held keys. A held arrow counts as another move each time that it begins a new walk, so 400 presses can pass 2,000 characters. There are examples under "Where the brief was silent".

That a night with no tip plays as it did before there was tipping is only tested as well. replay.tests pins the link, the stains, the score and the sounds of one such night in each storm.

### Only a night that's played to morning is counted

Proved (app, game, shelf, choice):

- Nothing is saved except when a night reaches morning.
- The nights that are chosen to keep are just the latest ten and each storm's driest, and the earlier wins a tie. So the newest is always among them, and so is each storm's best percentage.
- Choosing a storm or typing a number keeps the target just when the storm and the number are the same as before.

Only tested: that the night that's saved is the one that you played, that it's counted once, that the chosen nights are the ones left in storage, the nights' order, the bests, what counts as a number, and where a target comes from and what the morning says of it.

### The rest

**Only tested:** how long a step takes, what fits on each screen and what covers what, the help, the drawings, and the score with its hours and its playback. model.tests plays whole nights at random beside a slow, plain version of the rules, and compares every event. A simple simulated player checks that each storm is harder than the last.

**Checked as it runs:** any index, sum or `require` that the compiler hasn't proved safe. No claim says that the page never panics.

**Neither:** nobody has listened to it, so the timbres and the mix haven't been judged. It hasn't been tried on a real phone, or in any browser but Chromium.

## Where the brief was silent

- A falling drop counts as on the roof until it lands.
- The eaves and the valleys are always open, and can't be patched. So blocked water always comes out somewhere indoors.
- From a ridge, water takes the steeper side, or the left if they're alike.
- Pitch climbs a pentatonic scale, and bends up a few cents for each drop between its notes, which keeps the storm in tune. A full vessel stays at its top note.
- **A tip that doesn't fit runs over.** All of your water still leaves your vessel. The other fills to its brim, and the rest goes on the floor of that bay, as a drip would. You hear one splash as well, the remark says how many drops ran over, and they count in the stain and in the score's floor line.
- A tip doesn't gulp, however full it leaves the vessel. Nor does **Show sounds** draw it, since it's done in the light.
- Swapping two vessels rings only the one that's lifted.
- Errands take no time, so waiting ones can be done in the same instant. One that's repeated in that instant is heard once.
- Water that has reached the floor stays there.
- Two different spills are both shown whole, even if they have a sentence in common, such as "It spills 32 on the floor." Leaving it out would hide one of them.
- The spot that ignores a second click reaches 40 pixels to each side of the first.
- A finger that wanders by 12 pixels or less is still tapping, however long it stays down.
- Leaving the tab pauses the night.
- The morning of a night that you've just played ignores clicks for a second and a half, while it fades in.
- A night's number may have spaces round it, or zeros in front.
- With the needle at 12:00 exactly, you see the attic as you found it, even if you pressed a key before the clock had moved.
- Past nights are in the order that they were played, whatever the device's clock said. One that can't be read is left in storage, and isn't listed.
- A link that's opened in a tab where a night is being played gives that night up. Anything after the # that isn't a night is called a damaged link.
- For a link's length, a held key's repeat counts as a press if it begins a new walk. So holding an arrow all night while clicking against it 399 times made a link of about 2,400 characters, which is over the 2,000 but still works. A tip takes three characters, as a click does. Holding the arrows all night and tipping about 350 times made one of about 2,100 at 60 frames a second, and 2,300 at seven.
- A link's checksum catches accidents. Anyone could write a diary by hand, but only of moves that the rules allow.
- If the browser stops the sound, the night goes on in silence. Pausing and carrying on asks for it back.
- Muting turns on Show sounds, and playing the score back turns the sound on again.

## Known limits

- Back gives up a night without asking, in a tab that has opened two links.
- If the browser stops the sound, the page doesn't say that pausing brings it back.
- On a phone, the watched attic and the score's needle may not fit on the screen together.
- T and P do nothing on a Russian keyboard layout.
- On small phones, the ledger's labels run together, "Patch (2 left)" breaks after the 2, and long remarks shrink the attic while they show.
- In a light high-contrast theme, the chosen storm is pale orange on white.
- One best that's out of range in storage hides the others.
- A tall standing vessel hides most of the carried one.

## The code

It's all in site/src, apart from the scripts in site/test.

| | |
|-|-|
| The rules, with no vars or views | vessel, roof, drop, attic, tempo, weather, storm, walker, night, account, turns, bad_news, verdict |
| The sound | synth and sounds make samples, mix and piece choose what's heard, schedule times it, and speaker plays it |
| Trying, keeping and sending a night, with no vars or views | choice, diary, playthrough, replay, night_code, shelf |
| The state and the input | game, frames, records, link, keys, pointer, second_click |
| The attic | scene, lit_attic, layout, house, clutter, figure, crockery, water, echoes |
| The rest of the page | app, evening, past_nights, top_bar, controls, words, ledger, help, pause, morning, bedroom, score |

A change to the rules or the leaks would change the nights that people have kept and sent, since those are replayed. Such a change needs a new form of code, and the old rules kept for the old one.

It uses Stet's look, icons, dialog and shortcuts, and data_table for the past nights. It leaves out toasts, since remarks come every second or two, and most should replace the last, without covering the attic. Nor should "The link is copied" cover the score. It leaves out tabs, since "Watch the night" is one switch, down by the needle. The ledger isn't a data_table, since it's one sum of five figures, and has no rows.
