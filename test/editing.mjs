#!/usr/bin/env node
// Listens to the built site while a take is slipped, and while it's punched in on.
import assert from "node:assert/strict"
import { withChromium } from "./chromium.mjs"
import { every, lead, longestTake, picker, reports, walk } from "./fixtures.mjs"
import { followFilm, pressesAt, recordSounds } from "./recording.mjs"

const canter = every(780, 20_400, 28_980).flatMap(stride => [stride, stride + 190, stride + 380])
const perfect = [...walk, ...every(300, 10_200, 20_100), ...canter]
const inOrder = times => times.toSorted((a, b) => a - b)

// This has no clops behind the barn, and a stray on each side of each end of the barn's stretch.
const fluffed = inOrder([...perfect.filter(tap => tap < 15_000 || tap > 17_100), 14_879, 14_880, 17_279, 17_280])
const guide = [...every(300, 12_000, 14_700), 14_879]

const listenTo = (open, taps, steps) => recordSounds(open, "/", async page => {
  await page.click("Last take")
  await steps(page)
}, { "take/stranger": { taps } })

// Punches in behind the barn, and takes each step when the film gets to its time.
async function punchIn(page, steps) {
  await page.click("Punch in on Trot behind the barn")
  await followFilm(page, 12_000 - lead, steps)
}

async function aSlipPausesTheSound(open) {
  const sounds = await listenTo(open, walk, async page => {
    await page.click("Play")
    await page.wait(lead + 3100)
    await page.click("Later")
    await page.wait(2000)
    assert.equal(await page.filmPosition(), 3100)
    await page.click("Play")
    await page.wait(7200)
  })
  assert.deepEqual(sounds.filter(sound => sound.time < 5160).map(sound => sound.film), walk.slice(0, 5))
  assert.deepEqual(sounds.slice(5).map(sound => sound.film), every(450, 3460, 9760))
}

async function onlyTheEarlierClopsAndThePressesSound(open) {
  const presses = [16_000, 17_600]
  const sounds = await listenTo(open, fluffed, page =>
    punchIn(page, [...pressesAt(page, presses), [19_580]]))
  assert.deepEqual(sounds.map(sound => sound.film), [...guide, ...presses])
}

async function aCallDoesNotSpoilAPunchIn(open, reported) {
  const sounds = await listenTo(open, fluffed, async page => {
    await punchIn(page, [
      [13_000, () => page.stopSound(reported)],
      [14_000, page.startSound],
      ...pressesAt(page, every(300, 14_700, 17_400)),
      [19_380],
    ])
    await page.wait(20)
    assert.equal(await page.filmPosition(), 14_000, "The screening starts at 19,400.")
    assert.equal(await page.textOf("#score"), "97%")
    const { taps } = JSON.parse(await page.run(`localStorage["take/stranger"]`))
    assert.deepEqual(taps, inOrder([...perfect, 14_879, 17_280]))
  })

  // The press at 15,000 comes before the clop at 14,879 has died away, so they're heard as one.
  assert.deepEqual(
    sounds.map(sound => sound.film),
    [...guide.filter(tap => tap < 13_000 || tap > 14_000), ...every(300, 15_300, 17_400)],
    `The clops are out of step after the sound was ${reported}.`,
  )
}

// Each session has two stops of any kind and length, at any point in a clop or between two.
async function anyStopsSkipTheOldClops(open, seed) {
  const pick = picker(seed)
  let end = 12_000
  const stops = [0, 1].map(() => {
    const reported = pick(reports)
    const start = end + pick([20, 100, 220, 340, 500])
    end = start + pick(reported == "running" ? [100, 400, 1200] : [20, 40, 400, 1200])
    return { reported, start, end }
  })

  const sounds = await listenTo(open, fluffed, page => punchIn(page, [
    ...stops.flatMap(({ reported, start, end }) => [[start, () => page.stopSound(reported)], [end, page.startSound]]),
    [17_000],
  ]))

  // It takes a frame to notice that the sound is back, and then the lead to cue it.
  const due = guide.filter(tap => stops.every(({ start, end }) => tap < start || tap >= end + 20 + lead))
  const heard = sounds.map(sound => sound.film)
  const story = `${heard} were heard after ${JSON.stringify(stops)}.`
  assert(heard.every(time => guide.includes(time)), `A clop is out of step: ${story}`)
  assert(due.every(tap => heard.includes(tap)), `A clop is missing: ${story}`)
}

// The film waits a second for the sound, and so it's at 12,640 when that wakes.
async function soundThatWakesLateJoinsInStep(open, wakingTime, first) {
  const sounds = await listenTo(open, fluffed, async page => {
    await page.setWakingTime(wakingTime)
    await page.click("Punch in on Trot behind the barn")
    await page.wait(5000)
  })
  assert.deepEqual(sounds.map(sound => sound.film), guide.filter(tap => tap >= first))
}

async function aCutSilencesTheOldClops(open) {
  const sounds = await listenTo(open, fluffed, async page => {
    await punchIn(page, [
      [12_500, () => page.stopSound("suspended")],
      [13_000, () => page.press("Escape")],
    ])
    await page.startSound()
    await page.wait(3000)
  })
  assert.deepEqual(sounds.map(sound => sound.film), [12_000, 12_300])
}

// This is on Chromium's own clocks, with as many clops as a link can hold.
async function theLongestTakeCanBeEdited(open) {
  const taps = longestTake
  const tab = await open("/", `localStorage.clear(); localStorage["take/gulch"] = '{"taps":[${taps}]}'`)
  const kept = () => tab.run(`JSON.parse(localStorage["take/gulch"])`)

  for (const label of ["Last take", "Later", "Line it up", "Later", "Punch in on Halt at 0:06"]) await tab.click(label)
  await tab.until(`!!window.lamp`)
  await tab.until(`!!window.score`)
  assert.deepEqual(await kept(), { taps: taps.filter(tap => tap + 10 < 5880 || tap + 10 >= 7880), slip: 10 })
  for (let steps = 0; steps < 4; steps++) await tab.click("Undo")
  assert.deepEqual(await kept(), { taps, slip: 0 })
  await tab.close()
}

await withChromium(async open => {
  await aSlipPausesTheSound(open)
  await onlyTheEarlierClopsAndThePressesSound(open)
  for (const reported of reports) await aCallDoesNotSpoilAPunchIn(open, reported)
  for (let seed = 1; seed <= 12; seed++) await anyStopsSkipTheOldClops(open, seed)
  await soundThatWakesLateJoinsInStep(open, 500, 12_000)
  await soundThatWakesLateJoinsInStep(open, 1700, 12_900)
  await aCutSilencesTheOldClops(open)
  await theLongestTakeCanBeEdited(open)
})
