#!/usr/bin/env node
// Checks the built site on Chromium's own clocks and events, which microphone.js and the page
// tests replace: what playback hands to the audio clock, what it does when that clock stops or the
// page freezes, and how a key's event is timed and handled.
import assert from "node:assert/strict"
import { withChromium } from "./chromium.mjs"
import { linkTo, longestTake } from "./fixtures.mjs"

const taps = [1203, 1237, 1237, 9001, 31700]

// Plays the take, and gives each clop's time after the first, and its peak. None of them sounds.
// `onCue` is JavaScript to run as each is handed over.
async function cuesOf(tab, onCue = "") {
  await tab.until("!!window.play")
  await tab.run(`{
    window.cued = []
    AudioBufferSourceNode.prototype.start = function (when) {
      ${onCue}
      cued.push({ when, buffer: this.buffer })
    }
    play.click()
  }`)
  return tab.until(`cued.length > 0 && cued.map(({ when, buffer }) => ({
    delay: Math.round((when - cued[0].when) * 1000),
    peak: Math.max(...buffer.getChannelData(0)),
  }))`)
}

async function eachTapIsCuedAtItsTimeInItsVoice(open) {
  const tab = await open(linkTo(taps))
  const cues = await cuesOf(tab)
  assert.deepEqual(cues.map(cue => taps[0] + cue.delay), taps)
  assert(cues.every(cue => cue.peak > 0.3), "A clop is silent.")

  // Each voice has a peak of its own.
  const peaks = cues.map(cue => cue.peak)
  assert.deepEqual(peaks.map(peak => peaks.indexOf(peak)), [0, 1, 2, 3, 0], "Four voices take turns.")
  await tab.close()
}

// These two presses arrive together, but were made 250 ms apart. That's 50 units of the strip.
async function aTapIsTimedByItsStamp(open) {
  const tab = await open(linkTo(taps))

  // This opens the sound first, so that the presses aren't kept waiting for that.
  await cuesOf(tab)
  await tab.click("Rehearse")

  // Chromium won't stamp an event with a time from before the page was opened.
  await tab.until("performance.now() > 500")
  const now = Date.now() / 1000
  for (const timestamp of [now - 0.25, now]) {
    await tab.send("Input.dispatchKeyEvent", { type: "keyDown", key: "f", timestamp })
  }
  const [first, second] = await tab.until(`{
    const boxes = [...document.querySelectorAll(".tap, .stray")].map(mark => mark.getBBox())
    boxes.length == 2 && boxes.map(box => box.x + box.width / 2)
  }`)
  assert.equal(Math.round(second - first), 50)
  await tab.close()
}

// Otherwise a browser that searches as you type would take the rest of the clops.
async function aClopKeepsItsKeyFromTheBrowser(open) {
  const tab = await open("/")
  await tab.until(`!shells.dispatchEvent(new KeyboardEvent("keydown", { key: "f", bubbles: true, cancelable: true }))`)
  await tab.close()
}

async function aSuspendedClockPausesAScreeningUntilPlay(open) {
  const tab = await open(linkTo(taps), `
    window.AudioContext = class extends AudioContext { constructor(options) { window.audio = super(options) } }`)
  await tab.click("Play")
  await tab.until(`document.querySelector(".transport input").value > 0`)
  await tab.run("audio.suspend()")
  await tab.until(`play.textContent == "Play"`)
  await tab.click("Play")
  await tab.until(`audio.state == "running"`)
  await tab.close()
}

// The page freezes for half a second as it hands over the first clop, while the audio clock runs on.
async function anOverdueClopIsSkipped(open) {
  const tab = await open(linkTo([0, 100, 20_000]))
  const cues = await cuesOf(tab, `
    const end = performance.now() + 10_000
    while (cued.length == 0 && this.context.currentTime < when + 0.5 && performance.now() < end);`)
  assert.deepEqual(cues.map(cue => cue.delay), [0, 20_000])
  await tab.close()
}

async function theLongestLinkIsReviewedAndCued(open) {
  const tab = await open(linkTo(longestTake, "gulch"))
  assert.match(await tab.until("window.totals?.textContent"), /^88 of 88 footfalls, 3,912 stray clops/)
  assert.deepEqual((await cuesOf(tab)).map(cue => cue.delay), longestTake)
  await tab.close()
}

await withChromium(async open => {
  await eachTapIsCuedAtItsTimeInItsVoice(open)
  await aTapIsTimedByItsStamp(open)
  await aClopKeepsItsKeyFromTheBrowser(open)
  await aSuspendedClockPausesAScreeningUntilPlay(open)
  await anOverdueClopIsSkipped(open)
  await theLongestLinkIsReviewedAndCued(open)
})
