#!/usr/bin/env node
// Plays the built page in Chromium, and measures what comes out of Web Audio. The page tests put a
// fake in the speaker's place, so this is the only check on speaker.stet.
import assert from "node:assert/strict"
import { test } from "node:test"
import { record } from "./support/recording.mjs"

// When the first leak's drops land, counting from 0. It plays three to a bar.
const dripTime = index => 2850 + Math.floor(index / 3) * 2400 + (index % 3) * 900

const heardAt = (sound, index) => sound.both.onset(dripTime(index), dripTime(index) + 300)

// How loud a drip is in the left ear, and in the right.
function ears(sound, index) {
  const start = heardAt(sound, index)
  return [sound.left, sound.right].map(ear => ear.loudness(start, start + 50))
}

// The teacup stands under the first leak until it has run over three times.
const filling = await record(async studio => {
  await studio.click("Begin the night")
  await studio.walkTo(studio.bayOf(".standing-cup"))
  await studio.press("ArrowDown")
  await studio.waitUntil(700)
  await studio.walkTo(studio.bayOf(".hole"))
  await studio.press("ArrowDown")
  await studio.waitUntil(24_400)
})

// The same leak drips on the floor. Once the thunder has gone, each bar is heard in another way.
const wandering = await record(async studio => {
  await studio.click("Begin the night")
  await studio.waitUntil(700)
  const leak = studio.bayOf(".hole")
  for (const [bay, until] of [[leak - 1, 7400], [leak, 9700], [leak + 1, 12_200]]) {
    await studio.walkTo(bay)
    await studio.waitUntil(until)
  }

  await studio.walkTo(leak < 6 ? 12 : 0)
  await studio.waitUntil(17_000)
  await studio.click("Mute")
  await studio.waitUntil(19_400)
  await studio.click("Mute")
  await studio.waitUntil(21_800)
})

// The browser holds the sound back for five whole bars, so the recording leaves those out.
const interrupted = await record(async studio => {
  await studio.click("Begin the night")
  await studio.waitUntil(7000)
  studio.suspendSound()
  await studio.waitUntil(19_000)
  await studio.click("Pause")
  await studio.click("Carry on")
  await studio.waitUntil(21_000)
})

// Once the thunder has gone, one empty vessel is lifted in each bar, between two drips.
const lifting = await record(async studio => {
  await studio.click("Begin the night")
  for (const [index, kind] of ["cup", "jar", "pot", "crock", "pail"].entries()) {
    await studio.walkTo(studio.bayOf(`.standing-${kind}`))
    await studio.waitUntil(5700 + index * 2400)
    await studio.press("ArrowDown")
  }

  await studio.waitUntil(16_000)
})

// The jar is lifted and set down a dozen times over, all at the end of one step.
const fumbling = await record(async studio => {
  await studio.click("Begin the night")
  await studio.waitUntil(5300)
  await studio.press("ArrowRight")
  for (let count = 0; count < 25; count++) await studio.press("ArrowDown")
  await studio.waitUntil(6500)
})

// Between two drips, the teacup's seven drops are tipped into the pail. A bar later, the pail is
// lifted, and later still its water is tipped back and forth a dozen times at the end of one step.
const tipping = await record(async studio => {
  await studio.click("Begin the night")
  await studio.walkTo(studio.bayOf(".standing-cup"))
  await studio.press("ArrowDown")
  await studio.waitUntil(700)
  await studio.walkTo(studio.bayOf(".hole"))
  await studio.press("ArrowDown")
  await studio.waitUntil(8000)
  await studio.press("ArrowDown")
  await studio.walkTo(studio.bayOf(".standing-pail"))
  await studio.waitUntil(10_300)
  await studio.press("t")
  await studio.waitUntil(12_700)
  await studio.press("ArrowDown")
  await studio.waitUntil(14_900)
  await studio.press("ArrowLeft")
  for (const key of Array(12).fill(["t", "ArrowDown"]).flat()) await studio.press(key)
  await studio.waitUntil(16_000)
})

test("a tip rings the pail at its new level, with a short slosh that lifting it doesn't have", () => {
  const [tip, lift] = [10_300, 12_700].map(ms => tipping.both.onset(ms, ms + 300))
  const heard = tipping.both.pitch(tip + 10, tip + 450)
  assert(Math.abs(heard - 1021) <= 5, `the pail rang at ${heard} cents`)

  const wash = start => tipping.both.spread(start, start + 100, [2400, 4200])
  const [during, after, without] = [tip + 100, tip + 450, lift + 100].map(wash)
  assert(during > 3 * after && during > 3 * without, `it measured ${[during, after, without]}`)
})

// One tip peaks at 0.3. These are two different ones, each way, and peak at 0.51.
test("tips that are done in the same instant don't add up to a bang", () => {
  const peak = Math.max(...tipping.both.between(15_100, 15_700).map(Math.abs))
  assert(0.08 < peak && peak < 0.6, `they peaked at ${peak} of full scale`)
})

test("each empty vessel rings at its own note when it's lifted, and in its own voice", () => {
  // Each has an overtone that no other has, at this many times its note's frequency.
  const voices = [
    { name: "teacup", cents: 3100, overtone: 2.32 },
    { name: "jar", cents: 2700, overtone: 2.76 },
    { name: "pot", cents: 1900, overtone: 4.2 },
    { name: "crock", cents: 1500, overtone: 4 },
    { name: "pail", cents: 1000, overtone: 5.63 },
  ]
  for (const [index, { name, cents }] of voices.entries()) {
    const lifted = 5700 + index * 2400
    const start = lifting.both.onset(lifted, lifted + 300)
    const heard = lifting.both.pitch(start + 10, start + 250)
    assert(Math.abs(heard - cents) <= 5, `the ${name} rang at ${heard} cents, and not ${cents}`)

    const strength = lifting.both.spectrum(start, start + 100)
    const share = voice => strength(cents + 1200 * Math.log2(voice.overtone)) / strength(cents)
    assert.deepEqual(voices.filter(voice => share(voice) > 0.04).map(voice => voice.name), [name])
  }
})

test("the teacup's note climbs with every drop, and stays at the top when it runs over", () => {
  const expected = [
    3112, 3124, 3400, 3412, 3424, 3600, 3612, 3624, 3900, 3912, 3924, 4100,
    4112, 4124, 4300, 4312, 4324, 4600, 4612, 4624, 4800, 4812, 4824, 5100,
    5100, 5100, 5100,
  ]
  for (const [index, cents] of expected.entries()) {
    const start = heardAt(filling, index)
    const heard = filling.both.pitch(start + 10, start + 130)

    // This is under half of the smallest step, so two notes that pass are in the right order.
    assert(Math.abs(heard - cents) <= 5, `drip ${index} rang at ${heard} cents, and not ${cents}`)
  }
})

// Which of the teacup's drops, counting from 1, fill this band at least this strongly.
function dropsThatFill(band, strength) {
  return Array.from({ length: 27 }, (_, index) => index + 1).filter(number => {
    const start = heardAt(filling, number - 1)
    return filling.both.spread(start, start + 60, band) >= strength
  })
}

// A gulp slides up through this band, below the teacup's notes. It measures 0.011, and any other
// drop under 0.0006.
test("the teacup gulps from three quarters full to the brim, and at no other time", () => {
  assert.deepEqual(dropsThatFill([2100, 2600], 0.003), [18, 19, 20, 21, 22, 23, 24])
})

// A splash hisses in this band, above those notes. It measures 0.0007, and any other drop under
// 0.0002.
test("the teacup splashes when it runs over, and at no other time", () => {
  assert.deepEqual(dropsThatFill([5400, 6400], 0.0004), [25, 26, 27])
})

// The wind and the echoes are heard there too, but they're tones, and the rain is a noise. It
// measures over 0.0001, and the rest under 0.00002.
test("the rain is heard in both ears before every drip, long after its samples have looped", () => {
  for (let index = 0; index < 27; index++) {
    const start = heardAt(filling, index)
    for (const ear of [filling.left, filling.right]) {
      const rain = ear.spread(start - 110, start - 10, [2400, 4800])
      assert(rain > 0.00006, `the rain measured ${rain} before drip ${index}`)
    }
  }
})

test("every drip is on the beat, wherever the frames fall", () => {
  const delays = Array.from({ length: 27 }, (_, index) => heardAt(filling, index) - dripTime(index))
  const [least, most] = [Math.min(...delays), Math.max(...delays)]
  assert(most - least <= 2 && most <= 150, `the drips were late by ${delays} ms`)
})

test("a leak one bay away is heard on its own side, and one overhead in the middle", () => {
  const balance = index => ears(wandering, index).reduce((left, right) => right / left)
  const told = index => `drip ${index} was ${balance(index)} times as loud on the right`
  for (const index of [3, 4, 5]) assert(balance(index) > 1.5, told(index))
  for (const index of [6, 7, 8]) assert(Math.abs(balance(index) - 1) < 0.1, told(index))
  for (const index of [9, 10, 11]) assert(balance(index) < 1 / 1.5, told(index))
})

test("a leak across the attic is quieter, but still stands out from the rain", () => {
  const [near, far] = [8, 17].map(index => Math.hypot(...ears(wandering, index)))
  const rain = wandering.both.loudness(dripTime(17) - 200, dripTime(17))
  assert(2 * rain < far && far < 0.7 * near, `near ${near}, far ${far}, rain ${rain}`)
})

test("errands that are done in the same instant don't add up to a bang", () => {
  const peak = Math.max(...fumbling.both.between(5500, 6100).map(Math.abs))
  assert(0.08 < peak && peak < 0.5, `they peaked at ${peak} of full scale`)
})

test("muting silences everything, until it's undone", () => {
  assert(wandering.both.loudness(17_300, 19_400) < 1e-6)
  const [before, after] = [17, 23].map(index => Math.hypot(...ears(wandering, index)))
  assert(Math.abs(after / before - 1) < 0.2, `a drip went from ${before} to ${after}`)
})

test("when the sound comes back, the drips that were missed aren't played, and the next one is", () => {
  const [before, after] = [4, 5].map(index => Math.hypot(...ears(interrupted, index)))
  const [rain, back] = [6800, 7000].map(ms => interrupted.both.loudness(ms, ms + 100))
  assert(back < 2 * rain, `the sound stopped at ${rain}, and came back at ${back}`)
  assert(Math.abs(after / before - 1) < 0.2, `a drip went from ${before} to ${after}`)
})
