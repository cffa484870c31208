#!/usr/bin/env node
// Checks the two ends of a take in the built site, which the page tests can't reach: that a tap is
// timed by its event's stamp, and what playback hands to Chromium's own audio clock.
import assert from "node:assert/strict"
import { withChromium } from "./chromium.mjs"
import { linkTo, longestTake } from "./fixtures.mjs"

const taps = [1203, 1237, 1237, 9001, 31700]

await withChromium(async open => {
  const { send, until } = await open(`/?scene=stranger&taps=${taps.join("-")}`)
  await until(`!!document.querySelector(".transport button")`)
  await until(`{
    window.clops = []
    AudioBufferSourceNode.prototype.start = function (when) {
      clops.push({ when, peak: Math.max(...this.buffer.getChannelData(0)) })
    }
    document.querySelector(".transport button").click()
    true
  }`)

  const clops = await until("clops.length > 0 && clops")
  const times = clops.map(clop => taps[0] + Math.round((clop.when - clops[0].when) * 1000))
  assert.deepEqual(times, taps)
  assert(clops.every(clop => clop.peak > 0.3), "A clop is silent.")

  // Each voice has a peak of its own.
  const peaks = clops.map(clop => clop.peak)
  assert.deepEqual(peaks.map(peak => peaks.indexOf(peak)), [0, 1, 2, 3, 0], "Four voices take turns.")

  // These two presses arrive together, but were made 250 ms apart. That's 50 units of the strip.
  await until(`document.querySelector("[aria-label=Rehearse]").click(), true`)

  // Chromium won't stamp an event with a time from before the page was opened.
  await until("performance.now() > 500")
  const now = Date.now() / 1000
  for (const timestamp of [now - 0.25, now]) {
    await send("Input.dispatchKeyEvent", { type: "keyDown", key: "f", timestamp })
  }
  const [first, second] = await until(`{
    const boxes = [...document.querySelectorAll(".tap, .stray")].map(mark => mark.getBBox())
    boxes.length == 2 && boxes.map(box => box.x + box.width / 2)
  }`)
  assert.equal(Math.round(second - first), 50)

  // Otherwise a browser that searches as you type would take the rest of the clops.
  await until(`!shells.dispatchEvent(new KeyboardEvent("keydown", { key: "f", bubbles: true, cancelable: true }))`)

  // A screening pauses when Chromium's own audio clock is suspended, and Play wakes that again.
  const called = await open(`/?scene=stranger&taps=${taps.join("-")}`, `
    window.AudioContext = class extends AudioContext { constructor(options) { window.audio = super(options) } }`)
  const button = `document.querySelector(".transport button")`
  await called.until(`${button}.click(), true`)
  await called.until(`document.querySelector(".transport input").value > 0`)
  await called.run("audio.suspend()")
  await called.until(`${button}.textContent == "Play"`)
  await called.run(`${button}.click()`)
  await called.until(`audio.state == "running"`)
  await called.close()

  // The page freezes for half a second as it hands over the first clop, while the audio clock runs on.
  const frozen = await open("/?scene=stranger&taps=0-100-20000")
  await frozen.until(`!!${button}`)
  await frozen.run(`{
    window.cued = []
    AudioBufferSourceNode.prototype.start = function (when) {
      const end = performance.now() + 10_000
      while (cued.length == 0 && this.context.currentTime < when + 0.5 && performance.now() < end);
      cued.push(when)
    }
    ${button}.click()
  }`)
  const timely = await frozen.until("cued.length > 0 && cued")
  assert.deepEqual(timely.map(when => Math.round((when - timely[0]) * 1000)), [0, 20_000], "An overdue clop is skipped.")
  await frozen.close()

  // The longest take that a link can hold is reviewed, and every tap in it is cued.
  const longest = await open(linkTo(longestTake, "gulch"))
  const totals = await longest.until(`document.querySelector("#totals")?.textContent`)
  assert.match(totals, /^88 of 88 footfalls, 3,912 stray clops/)
  await longest.run(`{
    window.cued = []
    AudioBufferSourceNode.prototype.start = when => cued.push(when)
    document.querySelector(".transport button").click()
  }`)
  const cued = await longest.until("cued.length > 0 && cued")
  assert.deepEqual(cued.map(when => Math.round((when - cued[0]) * 1000)), longestTake)
})
