// Records the page while it's played, and measures the sound. Times are in milliseconds.
import { readFileSync } from "node:fs"
import { runInPage } from "./chromium.mjs"

const studio = readFileSync(new URL("studio.js", import.meta.url), "utf8")

const decode = text => new Float32Array(new Uint8Array(Buffer.from(text, "base64")).buffer)

// `play` is run in the page, so it can use only the studio that it's given.
export async function record(play) {
  const { rate, ears } = await runInPage(studio, `(${play})(studio).then(studio.finish)`)
  const [left, right] = ears.map(decode)
  const both = left.map((sample, at) => (sample + right[at]) / 2)
  return { left: new Track(left, rate), right: new Track(right, rate), both: new Track(both, rate) }
}

// The number from `from` to `to` that scores highest.
function best(from, to, step, score) {
  let winner, highest = -Infinity
  for (let candidate = from; candidate <= to; candidate += step) {
    const points = score(candidate)
    if (points > highest) [winner, highest] = [candidate, points]
  }
  return winner
}

class Track {
  constructor(samples, rate) {
    this.samples = samples
    this.rate = rate
  }

  between(from, to) {
    const [first, last] = [from, to].map(ms => Math.round(ms * this.rate / 1000))
    if (last > this.samples.length) throw new Error(`the recording ends before ${to} ms`)
    return this.samples.subarray(first, last)
  }

  loudness(from, to) {
    const part = this.between(from, to)
    return Math.sqrt(part.reduce((sum, sample) => sum + sample * sample, 0) / part.length)
  }

  // When the loudness jumps the most.
  onset(from, to) {
    return best(from, to, 1, ms => this.loudness(ms, ms + 5) - this.loudness(ms - 5, ms))
  }

  // Returns a function that says how loud a tone is, given its pitch in cents above the low A.
  spectrum(from, to) {
    const part = this.between(from, to)
    const tapered = part.map((sample, at) => sample * Math.sin(Math.PI * at / part.length) ** 2)
    return cents => {
      const turn = 2 * Math.PI * 110 * 2 ** (cents / 1200) / this.rate
      let real = 0, imaginary = 0
      for (let at = 0; at < tapered.length; at++) {
        real += tapered[at] * Math.cos(turn * at)
        imaginary += tapered[at] * Math.sin(turn * at)
      }
      return Math.hypot(real, imaginary) / tapered.length
    }
  }

  // The median strength of the tones in a band. A noise or a slide raises it, but a note doesn't.
  spread(from, to, [lowCents, highCents]) {
    const strength = this.spectrum(from, to), tones = []
    for (let cents = lowCents; cents <= highCents; cents += 10) tones.push(strength(cents))
    return tones.sort((first, second) => first - second)[tones.length >> 1]
  }

  // The pitch of the loudest tone.
  pitch(from, to) {
    const strength = this.spectrum(from, to)
    const rough = best(600, 6000, 10, strength)
    return best(rough - 10, rough + 10, 1, strength)
  }
}
