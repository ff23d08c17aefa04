# Attic in the Rain

This is a three-minute game for a web browser, which you play by ear. The power is out, the roof is leaking, and your candle lights only a little of the attic. You have five vessels and a few patches, and you try to keep the rain off the floor until morning. Each leak drips in its own rhythm, and each vessel has its own voice, whose note climbs as it fills. In the morning you see the stains on the ceiling below, and the night written out as a score. The page synthesizes all of its sound, and has no server.

## Running it

It's written in Stet, whose pages are experimental. It needs Node 22.15 or later, and its tests need Chromium.

    stet run --watch      # serves the page, and prints its address
    stet test --scripts   # runs the tests, and the scripts that drive the built page
    stet prove            # proves the claims
    stet release          # writes the site to site/dist

## A first night

1. Run `stet run --watch`, and open the address that it prints.
2. Choose **A passing shower**, make the night number **1**, and click **Begin the night**.
3. Press ↓ to pick up the copper pot, → five times to walk to the first leak, and ↓ to set the pot down.
4. Touch nothing more, and listen. The pot's note climbs until it runs over.

After three minutes, the morning says "Send for the plasterer", and "You kept 13% of the rain off the floor." Of 701 drops, 96 are in vessels and 605 are on the floor, in stains of 133, 160, 140 and 172. To do better, empty the pot before it's full, and catch the other three leaks.

## How to play

Choose one of three storms, and a night number from 1 to 999999. Those two settle the leaks, for anyone. The number is drawn at random unless you type one, which may have spaces round it or zeros in front. **How to play** shows the help and starts nothing.

| To | Press | Or click |
|-|-|-|
| Walk | ← → | where you want to go |
| Pick up, set down or swap | ↓ | a vessel in the light, or your own spot |
| Go to the window and pour | P | the window |
| Tip your vessel into the one where you stand | T | Tip it in |
| Patch a hole, or pry the patch off | ↑ | a hole or a patch in the light |
| Call off all that's waiting, but not the walk | Backspace | Call off |
| Pause, and read the help | Esc | Pause |

The attic is a row of thirteen *bays*. Picking up, setting down, pouring, tipping, patching and prying are *errands*, and take no time.

### Water

A drop counts as on the roof until it lands, and water that reaches the floor stays there. A patch stops no water, but sends it down the rafter to the next opening, so it can join two leaks over one pail. From a ridge, water takes the steeper side, or the left if they're alike. The eaves and the valleys are always open, and can't be patched.

A tip empties the vessel that you carry into the one that stands in your bay, even under the window, and moves neither. You hear a slosh and the standing vessel's new note, but never a gulp. Whatever doesn't fit runs over onto the floor of that bay, and counts in its stain and in the score's floor line. The rest gets no dots in the score, and doesn't count as poured away.

### Sound

Sounds come from the left or right of your candle, and grow louder as you near them. A dull tap is a drip on the floor, a gulp is a drip into a vessel that's at least three quarters full, and a splash is a vessel running over. A vessel's note climbs a pentatonic scale, bends up a little for each drop in between, and stays at the top once it's full. A swap rings only the vessel that's lifted, and an errand that's repeated in one instant is heard once.

**Show sounds** draws the drips' sounds in the dark, so you can play without hearing. Muting turns it on, and playing the score back turns the sound on again. If the browser stops the sound, the night goes on in silence until you pause and carry on.

### Pressing ahead

An errand that you ask for during a walk, by key or by button, waits its turn, and so does ← or → while anything is waiting. A pour waits until you reach the window. Each press then acts as if you'd made it just as the one before it finished, and if it's refused, the rest go on. A held key asks for its errand once, and a held arrow's repeats never wait. The waiting presses are counted and shown in order above the buttons. Morning or giving up drops them, but a pause keeps them. Leaving the tab pauses the night.

### Clicks, taps and small screens

A click on the picture never tips, and never waits behind other presses. If it asks for an errand, or for a walk somewhere else, it takes the place of all that's waiting. A tap does the same once the finger lifts, for whatever the finger landed on, so long as it has wandered no more than 12 pixels. A swipe, a pinch or two fingers ask for nothing. During the night and a pause, the page asks the browser not to reload or go Back on a swipe.

After a click or a tap that begins the night or carries it on, another within 40 pixels to each side does nothing for half a second. The morning of a night that you've just played ignores clicks for a second and a half.

A narrow screen shows the part of the attic round your candle, and **Show sounds** adds a strip with the whole attic's sounds. The attic shrinks if it must, so that the strip, the clock and the top buttons never cover a hole or a patch. On a phone held sideways, the night fits without scrolling.

### Remarks

The line under the attic says what has just happened, or else gives advice. Most remarks last for two and a half seconds, or until the next one. A refusal or a tip that spills is *bad news*, which stays that long beside whatever is said next. A pause doesn't use up its time, and if morning comes first it's shown there. Bad news that's given again is shown once, and its time starts afresh. Two different spills are both shown whole, even if they have a sentence in common, since leaving it out would hide one of them.

## After the night

- **Try this night** goes back to the first screen with the same storm and number, and with this percentage as the one to beat. The next morning says how you did. Changing the storm or the number drops that target, and so do **Another night** and giving up, which draw a new number.
- **Watch the night** shows the attic, wholly lit, with its clock and its ledger, at the moment under the score's needle. At 12:00 exactly, it's as you found it.
- **Copy link** gives an address that opens this morning in any browser, marked as shared, and without calling it yours. Opening a link gives up any night that's being played in that tab. A link that's cut short or changed is called damaged, and so is anything else after the # that isn't a night.
- **Past nights**, on the first screen, lists the latest ten nights that you played to morning, and each storm's driest however old. The earlier night wins a tie, and the order is the one that they were played in, whatever the device's clock said. Only playing a night to morning changes that list or your bests. A night that can't be read is left in storage, unlisted, and costs no other. If the browser won't save, the morning says so.

A night is kept and sent as its *diary*, which has the storm, the number, and each move with its time. Every morning is made by playing a diary through the rules, so it's the night that was played, drop for drop and note for note. A link's checksum only catches accidents. Anyone could write a diary by hand, but only of moves that the rules allow.

**Old links have to open the same night.** So a change to the rules or the leaks needs a new form of link, and the old rules kept for the old one.

## Known limits

- Back gives up a night without asking, in a tab that has opened two links.
- If the browser stops the sound, the page doesn't say that pausing brings it back.
- On a phone, the watched attic and the score's needle may not fit on the screen together.
- T and P do nothing on a Russian keyboard layout.
- On small phones, the ledger's labels run together, "Patch (2 left)" breaks after the 2, and long remarks shrink the attic while they show.
- In a light high-contrast theme, the chosen storm is pale orange on white.
- One best that's out of range in storage hides the others.
- A tall standing vessel hides most of the carried one.

Nobody has listened to the game, so its timbres and its mix haven't been judged. It hasn't been tried on a real phone, or in any browser but Chromium.

## What's proved, and what's only tested

Water moves on each *pulse* of the music, which comes every 150 ms. An *event* is the night's report of one thing that happened, and the sounds, the remarks and the score are made from those. The names in parentheses are the files that have the claims.

The proofs are about the rules, and not about the page. So it's only tested that each key, click or tap asks for the right thing, just once, and that the page shows and plays what the rules give it. The same goes for pausing, giving up, the help, the drawings, the score and what fits on each screen. Any index or sum that the compiler hasn't proved safe is checked as it runs, and no claim says that the page never panics.

### Every drop is counted

These are proved (attic, night, errands, account, verdict):

- The drops on the roof, in vessels, on the floor and poured away always add up to the rain so far. None of the four is negative, and each counts just the drops that are in its place.
- Water that lands or is tipped in a bay goes into the vessel there as far as there's room, and only the rest reaches that bay's floor, where it stays.
- There's always one vessel of each kind, and picking one up or setting it down spills nothing.
- A pour or a tip moves just what the carried vessel held. Only a pour at the window counts as poured away.
- The events report every drop that's caught, spilled, tipped or poured, and no others.
- The morning's percentage is the share of the rain that's off the floor, rounded down, and is 100 only if the floor is dry.

It's only tested where the leaks open, when they drip, that the rafters have drained by morning, and that each storm is harder than the last.

### Blocked water runs downhill to the next opening

These are proved (roof, drop, attic, night, errands, water):

- On a roof of any shape, a pulse moves each blocked drop to a lower place beside it, on its way to the first opening down the slope. All other drops fall straight down.
- The openings are just the unpatched holes and the low points, and the roof never changes shape.
- A crack, a patch or a pry changes its own bay and no other, and there are never more patches than the night began with.
- Patching or prying never shifts a drop in the picture.

It's only tested that a night runs each of its pulses once, and that a drop is drawn going down.

### A vessel's pitch always rises with its level

These are proved (vessel, attic, night, account, mix, schedule):

- Any fuller level has a strictly higher pitch.
- A drip is reported as striking the vessel in its bay, or else the floor, and an event gives a vessel's true level.
- When a vessel catches a drop, runs over, is tipped into, is lifted or is set down, the event has one note, in that vessel's voice and at that level's pitch.
- A drip gulps just when it's caught at three quarters full or more, and taps just when there's no vessel. A drip or a tip splashes just when it runs over. A tip has one slosh, which nothing else has, and never sounds like a pour.
- An errand that's repeated in one instant is still heard at least once, and no drip or spill is left out with the repeats.
- An event's sounds are never given zero volume, and from half a bay away or more they're panned to its side.
- Sounds start in the order that they're sent to the speaker. One that's due in the next 120 ms starts right on the beat, unless that would break the order.

Those proofs choose and time the sounds. It's only tested that each pulse's events are passed on unchanged, that lifting and setting down are reported, and that at nine frames a second or more the beat slips by 60 ms at most. What you hear is only tested too, by site/test/listen.mjs, which records the built page in Chromium and measures it.

### Every errand is done or refused once, in order, where you stand

These are proved (night, queue, errands, turns, walker):

- An errand joins the end of the queue, and so does a step if anything is waiting. Nothing else joins it, and no press overtakes another.
- Each errand in the queue is done or refused once, in order, or is still waiting. Only calling them off, going somewhere else or morning drops any.
- The presses wait for the walk to end, and none is left waiting while you stand still. Calling them off leaves the walk as it was. Unless a step or a pour is waiting, you stay where the walk ends.
- Nothing is lifted, set down, poured, tipped, patched or pried except by one of those errands, in the bay where you're standing. One that's refused changes nothing.
- When its turn comes, a tip is done just if you carry some water and a vessel stands there. A patch goes on just if you're under a hole on a slope, with a patch to spare.

It's only tested how long a step takes, where a waiting step leads, and that each press's turn comes at the very moment that the last is finished. For that, model.tests plays whole nights at random beside a slow, plain version of the rules, and compares every event.

### Bad news stays long enough to read

It's proved (remarks) that once a remark has been noted as bad news, it's listed for at least two seconds of the night from when it was last made, whatever is said after it. The list of bad news drops it within four seconds, and never has it twice.

It's only tested that each refusal and spill is noted, what's shown beside them, and what becomes of them in a pause or at morning.

### A night that's kept, watched or sent is the one that was played

This rule itself is only tested. replay.tests compares every event and frame of random nights with their replays, and pins one old night of each storm. These parts of it are proved (diary, playthrough, replay, night_code):

- Any diary gives a whole night of its storm, up to morning, so all that's proved above about the attic holds for any night that's shown. Its events report each drop of each stain, and no other spill.
- A moment that's watched has the time that was asked for on its clock.
- The *code* that holds a diary, in a link or in storage, reads back as that diary. One that's cut short anywhere, or has any one character changed to another of ASCII's, isn't read.
- A played night's code takes at most 303 characters, plus three for each move.

So a link to a night of 400 presses and clicks fits in 2,000 characters, though the address round the code is only tested. So is a held arrow, which counts as another move each time that it begins a new walk, and can take such a link to about 2,400. Longer links work too.

### Only a night that's played to morning is counted

These are proved (app, screens, shelf, choice):

- Nothing is saved except when a night reaches morning.
- The nights that are chosen to keep are just the latest ten and each storm's driest, and the earlier wins a tie.
- Choosing a storm or typing a number keeps the target just when both are the same as before.

It's only tested that the night that's saved is the one that you played, that it's counted once, and that the chosen nights are the ones left in storage. So are their order, the bests, what counts as a number, and where a target comes from and what the morning says of it.

## The code

It's all in site/src, apart from the scripts in site/test.

| What | Files |
|-|-|
| The rules, with no vars or views | vessel, roof, drop, attic, tempo, weather, storm, walker, presses, events, night with its parts queue and errands, remarks, verdict |
| What the night's claims mean | account, turns |
| Trying, keeping and sending a night, with no vars or views | choice, diary, playthrough, replay, night_code, shelf |
| The page's state | screens, game, narrator, frames, records, link |
| The input | keys, pointer and second_click, and moves for what they ask |
| The sound | synth and sounds make samples, mix and piece choose what's heard, soundtrack sends the night's, schedule times it, and speaker plays it |
| The picture | layout has its measurements, layers stacks it, scene and lit_attic frame it, and house, clutter, figure, crockery, water and echoes draw it |
| The rest of the page | app, evening, past_nights, top_bar, night_clock, controls, errand_buttons, words, ledger, help, pause, morning, bedroom, score |

A rule's tests are beside the file that has the rule, so pointer.tests has the clicks and taps that pointer.stet handles. Four files have a subject in place of a module: model, tipping, target, and screen_sizes, for what fits where during the night. helpers.tests has all that the tests share. site/test/browse.mjs has what a page test can't set up, such as a middle click.

Spec functions and slow models, such as model.tests and the `Reader` in remarks.tests, stay apart from the code that they check, however alike they look.

The page uses Stet's look, icons, dialog and shortcuts, and data_table for the past nights. It leaves out toasts, since remarks come every second or two, and most should replace the last without covering the attic. Nor should "The link is copied" cover the score. It leaves out tabs, since "Watch the night" is one switch. The ledger isn't a data_table, since it's one sum of five figures.
