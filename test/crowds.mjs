#!/usr/bin/env node
// Listens to the built site while clops land together, or close together.
import assert from "node:assert/strict"
import { withChromium } from "./chromium.mjs"
import { recordSounds } from "./recording.mjs"

// This was measured from two clops together at full volume.
const twoClops = 0.246

const listOf = (length, item) => Array.from({ length }, (_, i) => item(i))

function assertNoBlast(sounds, story) {
  for (const { film, peak, loudness } of sounds) {
    assert(peak <= 1, `The sound at ${film} peaks at ${peak}: ${story}`)
    assert(loudness <= twoClops, `The sound at ${film} has a loudness of ${loudness}: ${story}`)
  }
}

const playLink = (open, taps, check) => recordSounds(open, `/?taps=${taps.join("-")}&scene=stranger`, async page => {
  await check?.(page)
  await page.click("Play")
  await page.wait(Math.ceil(taps.at(-1) / 4) * 4 + 500, 252)
})

async function aCrowdedLinkPlaysWithoutABlast(open) {
  const stacked = await playLink(open, listOf(100, () => 1200), async page =>
    assert.equal(await page.textOf("#totals"), "1 of 90 footfalls, 99 stray clops"))
  assertNoBlast(stacked, "100 taps together")
  assert.deepEqual(stacked.map(sound => sound.film), [1200])

  const smeared = await playLink(open, listOf(100, i => 1200 + i))
  assertNoBlast(smeared, "100 taps 1 apart")
  assert.deepEqual(smeared.map(sound => sound.film), [1200])

  const repeated = await playLink(open, listOf(4000, i => 1200 + 100 * Math.floor(i / 40)))
  assertNoBlast(repeated, "40 taps together every 100")
  assert.deepEqual(repeated.map(({ film, length }) => [film, length]), [[1200, 10_060]])
}

// These were measured with every clop at full volume.
async function clopsThatAreApartKeepTheirSound(open) {
  const figures = async taps => (await playLink(open, taps))
    .map(({ film, length, peak, loudness }) => `${film} ${length} ${peak.toFixed(3)} ${loudness.toFixed(3)}`)
  assert.deepEqual(
    await figures([1200, 1650, 2100, 2550]),
    ["1200 160 0.562 0.168", "1650 160 0.581 0.168", "2100 160 0.563 0.168", "2550 160 0.588 0.168"],
  )
  assert.deepEqual(await figures(listOf(8, i => 1200 + 20 * i)), ["1200 300 0.715 0.190"])
}

await withChromium(async open => {
  await clopsThatAreApartKeepTheirSound(open)
  await aCrowdedLinkPlaysWithoutABlast(open)
})
