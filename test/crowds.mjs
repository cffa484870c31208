#!/usr/bin/env node
// Listens to the built site while clops land together, or close together.
import assert from "node:assert/strict"
import { withChromium } from "./chromium.mjs"
import { lead, linkTo, listOf, picker, reports } from "./fixtures.mjs"
import { followFilm, pressesAt, recordSounds } from "./recording.mjs"

// This was measured from two clops together at full volume.
const twoClops = 0.246

function assertNoBlast(sounds, story) {
  for (const { film, peak, loudness } of sounds) {
    assert(peak <= 1, `The sound at ${film} peaks at ${peak}: ${story}`)
    assert(loudness <= twoClops, `The sound at ${film} has a loudness of ${loudness}: ${story}`)
  }
}

const playLink = (open, taps, check) => recordSounds(open, linkTo(taps), async page => {
  await check?.(page)
  await page.click("Play")
  await page.wait(Math.ceil(taps.at(-1) / 4) * 4 + 500, 252)
})

async function aCrowdedLinkPlaysWithoutABlast(open) {
  const stacked = await playLink(open, listOf(100, () => 1200), async page =>
    assert.equal(await page.textOf("#totals"), "1 of 90 footfalls, 99 stray clops"))
  assertNoBlast(stacked, "100 taps together")
  assert.deepEqual(stacked.map(sound => sound.film), [1200])

  const smeared = await playLink(open, listOf(100, i => 1200 + i))
  assertNoBlast(smeared, "100 taps 1 apart")
  assert.deepEqual(smeared.map(sound => sound.film), [1200])

  const repeated = await playLink(open, listOf(4000, i => 1200 + 100 * Math.floor(i / 40)))
  assertNoBlast(repeated, "40 taps together every 100")
  assert.deepEqual(repeated.map(({ film, length }) => [film, length]), [[1200, 10_060]])
}

// These were measured with every clop at full volume.
async function clopsThatAreApartKeepTheirSound(open) {
  const figures = async taps => (await playLink(open, taps))
    .map(({ film, length, peak, loudness }) => `${film} ${length} ${peak.toFixed(3)} ${loudness.toFixed(3)}`)
  assert.deepEqual(
    await figures([1200, 1650, 2100, 2550]),
    ["1200 160 0.562 0.168", "1650 160 0.581 0.168", "2100 160 0.563 0.168", "2550 160 0.588 0.168"],
  )
  assert.deepEqual(await figures(listOf(8, i => 1200 + 20 * i)), ["1200 300 0.715 0.190"])
}

// Bunches of clops with gaps on each side of 20 ms. In a steady run the same voice can ring in step
// with itself, which is loudest.
function drawTimes(pick, start, gaps) {
  const times = []
  for (let runs = 0; runs < 4; runs++) {
    const [together, gap] = [pick([1, 1, 2, 3, 4, 8]), pick(gaps)]
    for (let left = pick([1, 2, 6]); left > 0; left--, start += gap) times.push(...listOf(together, () => start))
  }
  return times
}

async function noLinkBlasts(open, seed) {
  const taps = drawTimes(picker(seed), 200, [1, 4, 7, 19, 20, 21, 25, 200])
  const sounds = await playLink(open, taps)
  assertNoBlast(sounds, `taps at ${taps}`)
  assert(sounds[0].film == 200 && sounds[0].peak > 0.4, `The first clop is lost: taps at ${taps}`)
}

// The presses come on top of a punch-in's old clops, or while the sound is stopped, or by themselves.
async function noPressesBlast(open, seed) {
  const pick = picker(seed)
  const taps = drawTimes(pick, 7400, [4, 19, 20, 21, 40])
  const presses = drawTimes(pick, pick([7380, 7396, 7400]), [4, 16, 20, 24, 40])
  const setting = ["punch-in", "stop", "rehearsal"][seed % 3]
  const sounds = await recordSounds(open, "/", async page => {
    if (setting == "punch-in") {
      await page.click("Last take")
      await page.click("Punch in on Trot at 0:10")
    }

    // A punch-in's film starts at 7200. In a rehearsal, the presses come just as long from now.
    const shift = setting == "punch-in" ? 0 : await page.filmPosition() - (7200 - lead)
    const [first, ...others] = pressesAt(page, presses.map(time => time + shift))
    const stop = setting == "stop" ? [[first[0], () => page.stopSound(pick(reports))]] : []
    await followFilm(page, 7200 - lead + shift, [first, ...stop, ...others])
    if (setting == "stop") await page.startSound()
    await page.wait(1200)
  }, { "take/stranger": { taps } })

  const story = `presses at ${presses} in a ${setting}, with old clops at ${taps}`
  assertNoBlast(sounds, story)
  assert(sounds.some(sound => sound.peak > 0.4), `No clop is heard: ${story}`)
}

await withChromium(async open => {
  await clopsThatAreApartKeepTheirSound(open)
  await aCrowdedLinkPlaysWithoutABlast(open)
  for (let seed = 1; seed <= 15; seed++) {
    await noLinkBlasts(open, seed)
    await noPressesBlast(open, seed)
  }
})
