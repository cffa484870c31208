#!/usr/bin/env node
// Listens to the built site while the shells are struck and the sound is stopped, or the page is busy.
import assert from "node:assert/strict"
import { withChromium } from "./chromium.mjs"
import { every, picker, reports } from "./fixtures.mjs"
import { recordSounds } from "./recording.mjs"

async function pressesInACallAreRecordedButNotHeard(open, reported, isRecording) {
  const sounds = await recordSounds(open, "/", async page => {
    if (isRecording) await page.click("Record The Stranger")
    await page.wait(4200, 252)
    await page.press("f")
    await page.wait(440)
    await page.stopSound(reported)
    for (let presses = 0; presses < 10; presses++) {
      await page.press("f")
      await page.wait(440)
    }

    await page.startSound()
    await page.wait(1000)
    await page.press("f")
    await page.wait(440)
    if (!isRecording) return
    await page.wait(24_400, 252)
    const { taps } = JSON.parse(await page.run(`localStorage["take/stranger"]`))
    assert.deepEqual(taps, [...every(440, 1200, 5600), 7040])
  })
  assert.deepEqual(sounds.map(sound => sound.time), [4200, 10_040], `Just two clops are heard, when ${reported}.`)
}

// The README's limit on how late a clop can be, and how long one rings.
const mostDelay = 250
const clopLength = 160

// The punch-in has no old clops before it, so all that's heard comes from the shells.
const waysToClop = [[], ["Record The Stranger"], ["Last take", "Punch in on Walk"]]

// The sound takes any time to wake, and stops in any way, before a press, between two or in the
// middle of a clop. Any press may have been kept waiting by a busy page.
async function aPressIsHeardPromptlyOrNotAtAll(open, seed) {
  const pick = picker(seed)
  const wakingTime = pick([0, 100, 240, 260, 600])

  // When each press was made and when it got to the page, and when the device had sound.
  const presses = []
  const spells = [{ start: wakingTime, end: Infinity }]
  const sounds = await recordSounds(open, "/", async page => {
    let now = 0
    async function wait(time) {
      await page.wait(time)
      now += time
    }
    async function press(age) {
      presses.push({ made: now - age, arrived: now })
      await page.setEventAge(age)
      await page.press("f")
    }

    await page.setWakingTime(wakingTime)
    for (const label of waysToClop[seed % waysToClop.length]) await page.click(label)
    await press(0)
    await wait(1100)
    for (let stops = 0; stops < 4; stops++) {
      await press(pick([0, 0, 100, 248, 252, 1000]))
      await wait(pick([0, 20, 100, 440]))
      await page.stopSound(pick(reports))
      spells.at(-1).end = now
      for (let left = pick([0, 1, 2, 3]); left >= 0; left--) {
        await wait(pick([20, 100, 240, 260, 440]))
        if (left > 0) await press(pick([0, 0, 100]))
      }
      await page.startSound()
      spells.push({ start: now, end: Infinity })
      await wait(pick([0, 20, 440]))
    }
    await wait(440)
  }, { "take/stranger": { taps: [25_000] } })

  const story = JSON.stringify({ seed, presses, spells, sounds })
  const followsAPress = (time, limit) => presses.some(({ made }) => made <= time && time <= made + limit)

  // A sound that follows one that a stop cut short may be the rest of it.
  let played = 0
  for (const { time, length } of sounds) {
    assert(followsAPress(time, mostDelay + played), `A clop is late at ${time}: ${story}`)
    assert(followsAPress(time + length, mostDelay + clopLength), `A clop rings on late at ${time}: ${story}`)
    played = spells.some(({ end }) => end == time + length) ? played + length : 0
  }

  for (const { made, arrived } of presses) {
    const spell = spells.find(({ start, end }) => Math.max(start, arrived) < end)
    const chance = Math.max(spell.start, arrived)
    const isHeard = sounds.some(({ time, length }) => time <= chance && chance < time + length)
    assert(isHeard || chance - made > mostDelay, `The press at ${arrived} isn't heard: ${story}`)
  }
}

await withChromium(async open => {
  for (const reported of reports) {
    for (const isRecording of [true, false]) await pressesInACallAreRecordedButNotHeard(open, reported, isRecording)
  }
  for (let seed = 1; seed <= 24; seed++) await aPressIsHeardPromptlyOrNotAtAll(open, seed)
})
