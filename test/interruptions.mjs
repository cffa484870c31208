#!/usr/bin/env node
// Listens to the built site while the device stops and starts its sound.
import assert from "node:assert/strict"
import { withChromium } from "./chromium.mjs"
import { recordSounds } from "./recording.mjs"

const linkTo = taps => `/?taps=${taps.join("-")}&scene=stranger`
const walk = Array.from({ length: 20 }, (_, i) => 1200 + 450 * i)

// The film starts this long after Play.
const lead = 60

async function aCallPausesAScreening(open) {
  const sounds = await recordSounds(open, linkTo(walk), async page => {
    await page.click("Play")
    await page.wait(lead + 3100)
    await page.stopSound("suspended")
    await page.wait(2000)
    await page.startSound()
    await page.wait(1000)
    const stopped = await page.filmPosition()
    assert(3100 <= stopped && stopped <= 3200, `The film is at ${stopped}, and its sound stopped at 3100.`)
    await page.click("Play")
    await page.wait(7200)
  })

  // The call came 3160 ms in, and Play was pressed 3000 ms after that.
  assert.deepEqual(sounds.map(sound => sound.film), walk, "Each clop sounds once, on its own frame.")
  assert.equal(sounds.filter(sound => sound.time > 6160).length, 15, "The rest wait for Play.")
}

async function aCallDoesNotStopARecording(open) {
  const sounds = await recordSounds(open, "/", async page => {
    await page.click("Record The Stranger")
    const steps = [
      ...walk.map(tap => [tap, () => page.press("f")]),
      [3100, () => page.stopSound("suspended")],
      [5100, page.startSound],
    ]
    let now = -3000
    for (const [time, step] of steps.sort(([a], [b]) => a - b)) {
      // The microphone's clock moves 4 ms at a time, so a press may reach the page 2 ms late.
      const age = time % 4
      await page.wait(time + age - now, 252)
      now = time + age
      assert.equal(await page.filmPosition(), now, "The film doesn't stop.")
      await page.setEventAge(age)
      await step()
    }

    await page.wait(33_000, 252)
    assert.equal(await page.textOf("#score"), "22%")
    assert.equal(await page.textOf("#totals"), "20 of 90 footfalls")
  })
  assert.deepEqual(sounds.filter(sound => sound.time > 34_760).map(sound => sound.film), walk)
}

await withChromium(async open => {
  await aCallDoesNotStopARecording(open)
  await aCallPausesAScreening(open)
})
