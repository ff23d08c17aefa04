#!/usr/bin/env node
// Checks, on the built page in Chromium, what the page tests can't set up or measure.
import assert from "node:assert/strict"
import { test } from "node:test"
import { runInPage } from "./support/chromium.mjs"

const nightA = "#night=shower-1-00o0l00U0U0U0U0zzzzzzzzzzzzzzzzzzzzzzzzzzzzzzzzzzzzzzzzzBIzzzzzzzzzzzzzzzzzzzzzzzzzzzzzzzzzzzzzzzzzzzzzzzzzzzzzzzzzzzzzzzzzzzzzzzzzzzzzzzzzzzzzzzzzzzzzzzzzzzpwl00K0e0e0e0e0e000.db6d8ffe"

// This runs in the page, ahead of the page's own script.
function prelude() {
  globalThis.until = async find => {
    while (!find()) await new Promise(resolve => setTimeout(resolve, 10))
    return find()
  }
  globalThis.click = async label => {
    const find = () => [...document.querySelectorAll("button")].find(it => it.innerText === label)
    await until(find).then(button => button.click())
  }
}

// `steps` is run in the page, so it can use only the prelude's names and its argument.
const browse = (steps, argument) =>
  runInPage(`(${prelude})()`, `(${steps})(${JSON.stringify(argument)})`)

test("a link that the browser won't copy is shown, selected, to copy by hand", async () => {
  const { address, selected, notice } = await browse(async fragment => {
    navigator.clipboard.writeText = () => Promise.reject(new DOMException("", "NotAllowedError"))
    document.execCommand = () => false
    await until(() => document.querySelector("main"))
    location.hash = fragment
    await click("Copy link")
    const field = await until(() => document.querySelector("input[readonly]:focus"))
    return {
      address: location.href,
      selected: field.value.slice(field.selectionStart, field.selectionEnd),
      notice: document.querySelector("[role=status]").textContent,
    }
  }, nightA)
  assert.deepEqual([selected, notice], [address, ""])
})

test("the help's paragraph on the sounds is as bright as the rest", async () => {
  const colors = await browse(async () => {
    await click("How to play")
    const dialog = await until(() => document.querySelector("dialog"))
    return [dialog, ...dialog.querySelectorAll("p")].map(part => getComputedStyle(part).color)
  })
  assert.deepEqual(colors, Array(4).fill(colors[0]))
})
