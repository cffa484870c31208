#!/usr/bin/env node
// Listens to the built site while the device stops and starts its sound.
import assert from "node:assert/strict"
import { withChromium } from "./chromium.mjs"
import { lead, linkTo, listOf, picker, reports, walk } from "./fixtures.mjs"
import { followFilm, pressesAt, recordSounds } from "./recording.mjs"

async function aCallPausesAScreening(open) {
  const sounds = await recordSounds(open, linkTo(walk), async page => {
    await page.click("Play")
    await page.wait(lead + 3100)
    await page.stopSound("suspended")
    await page.wait(2000)
    await page.startSound()
    await page.wait(1000)
    const stopped = await page.filmPosition()
    assert(3100 <= stopped && stopped <= 3200, `The film is at ${stopped}, and its sound stopped at 3100.`)
    await page.click("Play")
    await page.wait(7200)
  })

  // The call came 3160 ms in, and Play was pressed 3000 ms after that.
  assert.deepEqual(sounds.map(sound => sound.film), walk, "Each clop sounds once, on its own frame.")
  assert.equal(sounds.filter(sound => sound.time > 6160).length, 15, "The rest wait for Play.")
}

async function aCallDoesNotStopARecording(open) {
  const sounds = await recordSounds(open, "/", async page => {
    await page.click("Record The Stranger")
    await followFilm(page, -3000, [
      ...pressesAt(page, walk),
      [3100, () => page.stopSound("suspended")],
      [5100, page.startSound],
    ], 252)
    await page.wait(33_000, 252)
    assert.equal(await page.textOf("#score"), "22%")
    assert.equal(await page.textOf("#totals"), "20 of 90 footfalls")
  })
  assert.deepEqual(sounds.filter(sound => sound.time > 34_760).map(sound => sound.film), walk)
}

// Each session has four stops of any kind and length, at any point in a clop or between two.
async function anyStopsLeaveTheClopsInStep(open, seed) {
  const pick = picker(seed)
  const taps = listOf(100, i => 7 + 230 * i)

  // The stretches of film that had sound.
  const audible = []
  const story = []
  const sounds = await recordSounds(open, linkTo(taps), async page => {
    let from = 0
    await page.click("Play")
    for (let stops = 0; stops < 4; stops++) {
      const reported = pick(reports)
      const length = pick(reported == "running" ? [100, 400, 2000] : [4, 40, 400, 2000])
      const waitAfterPlay = pick([null, null, 400, 1600])
      await page.wait(pick([100, 160, 220, 340, 500, 760]))
      const stopped = await page.filmPosition()
      audible.push([from, stopped])
      story.push(JSON.stringify({ stopped, reported, length, waitAfterPlay }))

      await page.stopSound(reported)
      await page.wait(length)
      if (!waitAfterPlay) await page.startSound()
      await page.wait(300)
      from = await page.filmPosition()
      assert(stopped <= from && from <= stopped + 100, `The film is at ${from} after ${story}.`)
      assert.equal(await page.textOf(".transport button"), "Play")

      // Some people don't wait for the sound to come back. The film then rolls after a second.
      await page.click("Play")
      if (!waitAfterPlay) continue
      await page.wait(waitAfterPlay)
      assert.equal(await page.filmPosition(), from + Math.max(waitAfterPlay - 1000, 0), `After ${story}`)
      await page.startSound()
      await page.wait(40)
      from = await page.filmPosition()
    }

    await page.wait(600)
    audible.push([from, await page.filmPosition()])
  })

  const due = audible.flatMap(([from, to]) => taps.filter(tap => from <= tap && tap < to))
  assert.deepEqual(sounds.map(sound => sound.film), due, `The clops are out of step after ${story}.`)
}

// The sound has been woken by a clop, and has stopped again by the time that Play is pressed.
async function soundThatHasAlreadyStoppedJoinsInStep(open, reported) {
  const sounds = await recordSounds(open, "/", async page => {
    await page.press("f")
    await page.wait(300)
    await page.stopSound(reported)
    await page.click("Watch a professional")
    await page.wait(2900)
    await page.startSound()
    await page.wait(1500)
  })
  assert.deepEqual(sounds.slice(1).map(sound => sound.film), [2100, 2550, 3000])
}

async function theShellsAreNotHeardInAScreening(open) {
  const sounds = await recordSounds(open, "/", async page => {
    await page.click("Record The Stranger")
    await page.press("f")
    await page.wait(4200, 252)
    await page.stopSound("suspended")
    await page.press("f")
    await page.wait(31_200, 252)
    await page.startSound()
    await page.wait(1500)
  })
  assert.deepEqual(sounds.slice(1).map(sound => sound.film), [1200])
}

async function aLargeBufferIsNotAStop(open) {
  const sounds = await recordSounds(open, linkTo(walk), async page => {
    await page.setBufferTime(186)
    await page.click("Play")
    await page.wait(10_000)
  })
  assert.deepEqual(sounds.map(sound => sound.film), walk)
}

await withChromium(async open => {
  await aCallDoesNotStopARecording(open)
  await aCallPausesAScreening(open)
  for (let seed = 1; seed <= 12; seed++) await anyStopsLeaveTheClopsInStep(open, seed)
  for (const reported of reports) await soundThatHasAlreadyStoppedJoinsInStep(open, reported)
  await theShellsAreNotHeardInAScreening(open)
  await aLargeBufferIsNotAStop(open)
})
