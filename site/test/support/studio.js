// This runs in the page, ahead of the page's own script. Web Audio renders into a recording, and
// frames come only as that advances, so a test hears the same on a slow machine as on a fast one.
globalThis.studio = (() => {
  const tapeSeconds = 26
  let recorder, tape, nowMs = 0, lastFrameId = 0, frameCallbacks = new Map()
  let tapeMs = 0, isSuspended = false

  window.AudioContext = class extends OfflineAudioContext {
    constructor({ sampleRate }) {
      super(2, tapeSeconds * sampleRate, sampleRate)
      recorder = this
    }

    // Only the studio moves the clock.
    async resume() {
      isSuspended = false
    }

    get state() {
      return isSuspended ? "suspended" : "running"
    }

    roll() {
      if (tape) super.resume()
      else tape = this.startRendering()
    }
  }

  window.requestAnimationFrame = callback => {
    frameCallbacks.set(++lastFrameId, callback)
    return lastFrameId
  }
  window.cancelAnimationFrame = id => frameCallbacks.delete(id)

  // The leaks are in the same places on every run.
  let seed = 1
  crypto.getRandomValues = array => {
    const bytes = new Uint8Array(array.buffer, array.byteOffset, array.byteLength)
    bytes.set(bytes.map(() => seed = seed * 48_271 % 2_147_483_647))
    return array
  }

  const letPageRun = () => scheduler.postTask(() => {}, { priority: "background" })

  async function frame(ms) {
    nowMs += ms
    if (!isSuspended) {
      tapeMs += ms
      const reached = recorder.suspend(tapeMs / 1000)
      recorder.roll()
      await reached
    }
    const due = frameCallbacks
    frameCallbacks = new Map()
    for (const callback of due.values()) callback(nowMs)
    await letPageRun()
  }

  const button = label => [...document.querySelectorAll("button")]
    .find(button => (button.ariaLabel ?? button.textContent) === label)

  const bayOf = selector =>
    Math.round((document.querySelector(selector).transform.baseVal[0].matrix.e - 120) / 80)

  async function press(key) {
    for (const type of ["keydown", "keyup"]) {
      document.querySelector("main").dispatchEvent(new KeyboardEvent(type, { key, bubbles: true }))
    }
    await letPageRun()
  }

  return {
    bayOf,
    press,

    async click(label) {
      while (!button(label)) await new Promise(resolve => setTimeout(resolve, 10))
      button(label).click()
      await letPageRun()
    },

    async walkTo(bay) {
      const steps = bay - bayOf(".figure")
      for (let step = 0; step < Math.abs(steps); step++) {
        await press(steps < 0 ? "ArrowLeft" : "ArrowRight")
      }
    },

    // A frame doesn't divide a pulse, so each drip is noticed late by a different amount.
    async waitUntil(ms) {
      while (nowMs < ms) await frame(35)
    },

    // Stops the audio clock and the recording, as a browser may, until the page resumes them.
    suspendSound() {
      isSuspended = true
    },

    // Ends the recording, and returns each ear's samples in base64.
    async finish() {
      recorder.roll()
      const sound = await tape
      const length = tapeMs * sound.sampleRate / 1000
      const ears = await Promise.all([0, 1].map(ear => new Promise(resolve => {
        const reader = new FileReader()
        reader.onload = () => resolve(reader.result.split(",")[1])
        reader.readAsDataURL(new Blob([sound.getChannelData(ear).subarray(0, length)]))
      })))
      return { rate: sound.sampleRate, ears }
    },
  }
})()
