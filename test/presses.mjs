#!/usr/bin/env node
// Listens to the built site while the shells are struck and the sound is stopped, or the page is busy.
import assert from "node:assert/strict"
import { withChromium } from "./chromium.mjs"
import { recordSounds } from "./recording.mjs"

// The ways that a browser reports a stop. With "running", the audio clock just stalls.
const reports = ["suspended", "interrupted", "running"]

async function pressesInACallAreRecordedButNotHeard(open, reported, isRecording) {
  const sounds = await recordSounds(open, "/", async page => {
    if (isRecording) await page.click("Record The Stranger")
    await page.wait(4200, 252)
    await page.press("f")
    await page.wait(440)
    await page.stopSound(reported)
    for (let presses = 0; presses < 10; presses++) {
      await page.press("f")
      await page.wait(440)
    }

    await page.startSound()
    await page.wait(1000)
    await page.press("f")
    await page.wait(440)
    if (!isRecording) return
    await page.wait(24_400, 252)
    const { taps } = JSON.parse(await page.run(`localStorage["take/stranger"]`))
    assert.deepEqual(taps, [...Array.from({ length: 11 }, (_, i) => 1200 + 440 * i), 7040])
  })
  assert.deepEqual(sounds.map(sound => sound.time), [4200, 10_040], `Just two clops are heard, when ${reported}.`)
}

await withChromium(async open => {
  for (const reported of reports) {
    for (const isRecording of [true, false]) await pressesInACallAreRecordedButNotHeard(open, reported, isRecording)
  }
})
