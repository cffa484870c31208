#!/usr/bin/env node
// Listens to the built site: what reaches the loudspeaker, and where the film is as it does.
import assert from "node:assert/strict"
import { withChromium } from "./chromium.mjs"
import { linkTo } from "./fixtures.mjs"
import { recordSounds } from "./recording.mjs"

const taps = [203, 537, 1001, 1650, 2222]
const take = linkTo(taps)

// Each sound has to be a single whole clop, since two that overlap would be longer or louder.
async function listen(open, address, steps) {
  const sounds = await recordSounds(open, address, steps)
  for (const { length, peak } of sounds) {
    assert(length == 160 && 0.4 < peak && peak < 0.8, `This isn't one clop: ${length} ms, peak ${peak}.`)
  }

  return { times: sounds.map(({ time }) => time), film: sounds.map(({ film }) => film) }
}

async function eachPressIsOneClop(open) {
  const heard = await listen(open, "/", async ({ press, touch, wait }) => {
    // The last two are where F and J would be on a Russian keyboard.
    for (const key of [["f"], ["j"], [" "], ["Enter"], ["а", "KeyF"], ["о", "KeyJ"]]) {
      await press(...key)
      await wait(300)
    }
    await touch()
    await wait(300)
  })
  assert.deepEqual(heard.times, [0, 300, 600, 900, 1200, 1500, 1800], "Each press is one clop, at once.")
}

async function eachClopSoundsOnItsFrame(open) {
  const heard = await listen(open, take, async ({ click, wait }) => {
    await click("Play")
    await wait(3000)
  })
  assert.deepEqual(heard.film, taps, "Each clop sounds on its own frame.")
  assert.deepEqual(heard.times, [263, 597, 1061, 1710, 2282], "Playback starts 60 ms after Play.")
}

async function aPauseIsSilent(open) {
  const heard = await listen(open, take, async ({ click, wait }) => {
    await click("Play")
    await wait(860)
    await click("Pause")
    await wait(1000)
    await click("Play")
    await wait(2000)
  })
  assert.deepEqual(heard.film, taps, "A pause drops and repeats no clop.")
  assert.deepEqual(heard.times, [263, 597, 2121, 2770, 3342], "A pause is silent.")
}

async function aNoteReplacesWhatIsPlaying(open) {
  const heard = await listen(open, take, async ({ click, wait }) => {
    await click("Play")
    await wait(860)
    await click("0:01 · Walk")
    await wait(3000)
  })
  assert.deepEqual(heard.film, [203, 537, 203, 537, 1001, 1650, 2222], "A note replaces what's playing.")
}

async function leavingSilencesTheTrack(open) {
  const heard = await listen(open, take, async ({ click, press, wait }) => {
    await click("Play")
    await wait(860)
    await click("Rehearse")
    await wait(2000)
    await press("f")
    await wait(300)
  })
  assert.deepEqual(heard.times, [263, 597, 2860], "Leaving silences the track, but not the shells.")
}

async function theFilmWaitsForTheSound(open) {
  const heard = await listen(open, take, async ({ click, setWakingTime, wait }) => {
    await setWakingTime(500)
    await click("Play")
    await wait(3500)
  })
  assert.deepEqual(heard.film, taps, "The film waits for the sound to wake.")
}

// The film gives up waiting after a second, so it's 700 ms in when the sound wakes.
async function soundThatWakesLateJoinsInStep(open) {
  const heard = await listen(open, take, async ({ click, setWakingTime, wait }) => {
    await setWakingTime(1700)
    await click("Play")
    await wait(5000)
  })
  assert.deepEqual(heard.film, [1001, 1650, 2222], "Sound that wakes late joins the film in step.")
}

async function slowCueingDoesNotHoldTheFilm(open) {
  const heard = await listen(open, take, async ({ click, setCueingTime, wait }) => {
    await setCueingTime(8)
    await click("Play")
    await wait(3000)
  })
  assert.deepEqual(heard.film, taps, "Slow cueing doesn't hold the film back.")
}

// The first clop is in the countdown, and the scene is 31,760 ms long. It runs at just four
// frames a second, which mustn't move a clop. Two of the presses reach the page late.
async function aTakeIsHeardAgainAsItWasMade(open) {
  const heard = await listen(open, "/", async ({ click, press, setEventAge, touch, wait, waitWithoutFrames }) => {
    await click("Record The Stranger")
    const f = () => press("f")
    for (const [gap, age, strike] of [[2000, 0, f], [2200, 0, f], [15_000, 30.4, f], [15_000, 30.6, touch]]) {
      await wait(gap, 252)
      await setEventAge(age)
      await strike()
    }

    // This one is 4 ms after the film's end, though no frame has shown that yet.
    await waitWithoutFrames(564)
    await setEventAge(0)
    await f()

    // The screening begins once the shells have been still for two seconds.
    await wait(35_000, 252)
  })
  assert.deepEqual(heard.times.slice(0, 5), [2000, 4200, 19_200, 34_200, 34_764], "Each press is heard.")
  assert.deepEqual(heard.film.slice(5), [1200, 16_170, 31_169], "It's heard again as it was made.")
}

await withChromium(async open => {
  await eachPressIsOneClop(open)
  await eachClopSoundsOnItsFrame(open)
  await aPauseIsSilent(open)
  await aNoteReplacesWhatIsPlaying(open)
  await leavingSilencesTheTrack(open)
  await theFilmWaitsForTheSound(open)
  await soundThatWakesLateJoinsInStep(open)
  await slowCueingDoesNotHoldTheFilm(open)
  await aTakeIsHeardAgainAsItWasMade(open)
})
