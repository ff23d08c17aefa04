#!/usr/bin/env node
// Checks, on the built page in Chromium, what the page tests can't set up or measure.
import assert from "node:assert/strict"
import { test } from "node:test"
import { runInPage } from "./support/chromium.mjs"

const nightA = "#night=shower-1-00o0l00U0U0U0U0zzzzzzzzzzzzzzzzzzzzzzzzzzzzzzzzzzzzzzzzzBIzzzzzzzzzzzzzzzzzzzzzzzzzzzzzzzzzzzzzzzzzzzzzzzzzzzzzzzzzzzzzzzzzzzzzzzzzzzzzzzzzzzzzzzzzzzzzzzzzzzpwl00K0e0e0e0e0e000.db6d8ffe"

// This runs in the page, ahead of the page's own script.
function prelude() {
  globalThis.until = async find => {
    while (!find()) await new Promise(resolve => setTimeout(resolve, 10))
    return find()
  }
  globalThis.click = async label => {
    const find = () => [...document.querySelectorAll("button")].find(it => (it.ariaLabel ?? it.innerText.trim()) === label)
    await until(find).then(button => button.click())
    await settle()
  }
  globalThis.settle = () => scheduler.postTask(() => {}, { priority: "background" })
  globalThis.all = selector => [...document.querySelectorAll(selector)]
  globalThis.ledger = () => all(".ledger dd").map(figure => figure.textContent).join(" ")
  globalThis.morning = () => [ledger(), ...all(".stain-count, .paper svg").map(it => it.outerHTML)]

  // Sends a pointer's event to a point of a bay, or to `slid` pixels right of that.
  globalThis.point = (name, bay, y, { slid = 0, ...details } = {}) => {
    const [picture] = all(".attic"), box = picture.getBoundingClientRect()
    const clientX = box.x + box.width * (120 + 80 * bay) / 1200 + slid
    const clientY = box.y + box.height * y / 680
    picture.dispatchEvent(new PointerEvent(name, { clientX, clientY, bubbles: true, ...details }))
  }

  // Frames come only when they're asked for, and are just as long as they're asked to be.
  let nowMs = 0, lastId = 0, callbacks = new Map()
  window.requestAnimationFrame = callback => (callbacks.set(++lastId, callback), lastId)
  window.cancelAnimationFrame = id => callbacks.delete(id)
  globalThis.frame = async ms => {
    const due = callbacks
    callbacks = new Map()
    nowMs += ms
    for (const callback of due.values()) callback(nowMs)
    await settle()
  }

  // Nobody is listening here.
  delete window.AudioContext
}

// `steps` is run in the page, so it can use only the prelude's names and its argument.
// So is `setUp`, before the page's own script.
const browse = (steps, argument, setUp = () => {}) =>
  runInPage(`(${prelude})(); (${setUp})()`, `(${steps})(${JSON.stringify(argument)})`)

// Plays a gale with this many presses and clicks at random, and copies its link.
async function playAtRandom(count) {
  let seed = 11, nightMs = 0, made = 0, held, link
  const below = limit => (seed = seed * 48_271 % 2_147_483_647) % limit
  const pick = choices => choices[below(choices.length)]
  const press = (key, repeat) => all("main")[0]
    .dispatchEvent(new KeyboardEvent("keydown", { key, repeat, bubbles: true }))

  const clickPicture = () => point("pointerdown", below(13), pick([200, 300, 400, 600, 600]))

  const moves = [
    clickPicture,
    clickPicture,
    () => press(held = pick(["ArrowLeft", "ArrowRight"])),
    () => press(pick(["ArrowLeft", "ArrowRight", "Backspace"])),
    () => press(pick(["ArrowDown", "ArrowDown", "ArrowUp", "p", "t"])),
    () => pick(all(".controls button")).click(),
  ]

  await click("The great gale")
  const [field] = all("input")
  field.value = "2027"
  field.dispatchEvent(new InputEvent("input", { bubbles: true }))
  await click("Begin the night")
  await frame(0)
  const ledgers = []
  for (let hour = 1; hour <= 6; hour++) {
    const end = hour * 28_800
    while (nightMs < end) {
      const ms = Math.min(pick([8, 17, 33, 100, 250, 1 + below(250)]), end - nightMs)
      await frame(ms)
      nightMs += ms
      if (held) press(held, true)
      for (; made < count * nightMs / 172_000 && made < count; made++) {
        held = undefined
        pick(moves)()
        await settle()
      }
    }

    ledgers.push(ledger())
    if (hour === 2 || hour === 4) {
      await click("Pause")
      await frame(5000)
      await click("Carry on")
      await frame(0)
    }
  }

  navigator.clipboard.writeText = async text => { link = text }
  await click("Copy link")
  return { link, ledgers, morning: morning() }
}

async function watchEachHour(fragment) {
  await until(() => all("main")[0])
  location.hash = fragment
  const needle = await until(() => all("[type=range]")[0])
  const shown = { morning: morning(), ledgers: [] }
  await click("Watch the night")
  for (let hour = 1; hour <= 6; hour++) {
    needle.value = 12 * hour
    needle.dispatchEvent(new InputEvent("input", { bubbles: true }))
    await settle()
    shown.ledgers.push(ledger())
  }

  return shown
}

for (const [count, room] of [[400, 2000], [5000, 16_000]]) {
  test(`a gale of ${count} presses and clicks is the same night in another browser`, async () => {
    const { link, ...played } = await browse(playAtRandom, count)
    assert(count < link.length && link.length <= room, `its link has ${link.length} characters`)
    assert.deepEqual(await browse(watchEachHour, new URL(link).hash), played)
    assert.notEqual(played.ledgers[5].split(" ")[3], "0", "nothing was ever poured")
  })
}

test("a link that the browser won't copy is shown, selected, to copy by hand", async () => {
  const { address, selected, notice } = await browse(async fragment => {
    navigator.clipboard.writeText = () => Promise.reject(new DOMException("", "NotAllowedError"))
    document.execCommand = () => false
    await until(() => document.querySelector("main"))
    location.hash = fragment
    await click("Copy link")
    const field = await until(() => document.querySelector("input[readonly]:focus"))
    return {
      address: location.href,
      selected: field.value.slice(field.selectionStart, field.selectionEnd),
      notice: document.querySelector("[role=status]").textContent,
    }
  }, nightA)
  assert.deepEqual([selected, notice], [address, ""])
})

test("with no storage and no clipboard at all, a night still has its morning and its link", async () => {
  function lockDown() {
    const refuse = () => { throw new DOMException("", "SecurityError") }
    Object.defineProperty(window, "localStorage", { get: refuse })
    delete Navigator.prototype.clipboard
    delete Crypto.prototype.randomUUID
    document.execCommand = () => false
  }

  const [alerts, link, list] = await browse(async () => {
    await click("Begin the night")
    while (!all(".morning")[0]) await frame(250)
    await click("Copy link")
    const shown = [all("[role=alert]").map(alert => alert.textContent), all("input")[0].value]
    await click("Another night")
    await click("Past nights")
    return [...shown, all("dialog")[0].textContent]
  }, null, lockDown)
  assert.deepEqual(alerts, ["This browser wouldn’t save the night. Copy its link to keep it."])
  assert.match(link, /#night=shower-\d+-\.\w{8}$/)
  assert.match(list, /There are none yet/)
})

test("the help's paragraph on the sounds is as bright as the rest", async () => {
  const colors = await browse(async () => {
    await click("How to play")
    const dialog = await until(() => document.querySelector("dialog"))
    return [dialog, ...dialog.querySelectorAll("p")].map(part => getComputedStyle(part).color)
  })
  assert.deepEqual(colors, Array(4).fill(colors[0]))
})

// Chromium cancels every swipe itself, so a page test can't make one that the page has to notice.
test("a slide of over 12 pixels asks for nothing though it isn't cancelled, by finger or pen", async () => {
  const labels = await browse(async () => {
    await click("Begin the night")
    const seen = []
    const send = (name, pointerType, slid) => point(name, 6, 600, { pointerId: 1, pointerType, slid })
    for (const pointerType of ["touch", "pen"]) {
      for (const path of [[30], [30, 0], [13], [12], [5]]) {
        send("pointerdown", pointerType, 0)
        for (const slid of path) send("pointermove", pointerType, slid)
        send("pointerup", pointerType, path.at(-1))
        await settle()
        seen.push(all(".errands button")[0].ariaLabel)
      }
    }

    return seen
  })
  const [standing, carried] = ["Pick up the copper pot", "Set down the copper pot"]
  const byEach = [standing, standing, standing, carried, standing]
  assert.deepEqual(labels, [...byEach, ...byEach])
})

test("only the mouse's main button asks for anything", async () => {
  const labels = await browse(async () => {
    await click("Begin the night")
    while (all("[role=timer]")[0].textContent !== "12:10 am") await frame(250)
    const seen = []
    for (const button of [1, 2, 0]) {
      point("pointerdown", 8, 600, { pointerType: "mouse", button })
      for (let count = 0; count < 4; count++) await frame(250)
      seen.push(all(".errands button")[0].ariaLabel)
    }

    return seen
  })
  const untouched = "Pick up the copper pot"
  assert.deepEqual(labels, [untouched, untouched, "Set down the tin pail"])
})

test("a swipe is kept from reloading or going Back in the night and the pause, and only then", async () => {
  const asked = await browse(async () => {
    const seen = {}
    const look = screen => seen[screen] = getComputedStyle(document.documentElement).overscrollBehavior
    await click("A passing shower")
    look("evening")
    await click("Begin the night")
    look("night")
    await click("Pause")
    look("pause")
    await click("Carry on")
    while (!all(".morning")[0]) await frame(250)
    look("morning")
    return seen
  })
  assert.deepEqual(asked, { evening: "auto", night: "none", pause: "none", morning: "auto" })
})
