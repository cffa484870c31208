#!/usr/bin/env node
// Checks in the built site that a creature is found by a press that comes between two frames. A page
// test can't make one, since it has a frame at the end of every wait.
import assert from "node:assert/strict"
import { withChromium } from "./chromium.mjs"
import { recordSounds } from "./recording.mjs"

async function theLastPressFindsAWalker(open) {
  await recordSounds(open, "/", async page => {
    // The microphone's clock moves 4 ms at a time. With their ages, these are 450 ms apart.
    for (const [gap, age] of [[448, 0], [452, 2], [448, 0], [452, 2], [448, 0]]) {
      await page.wait(gap - 8)
      await page.waitWithoutFrames(8)
      await page.setEventAge(age)
      await page.press("f")
    }

    await page.wait(100)
    assert.equal(await page.textOf("#imagined"), "A walking horse")
    assert.equal(await page.textOf(".finds"), "1 of 12 found")
  })
}

// Returns the creatures that were heard. A press that's 12 ms old was made before the latest frame.
async function eachPressFindsWhatIsHeard(open, figure, isRecording, age) {
  const heard = new Set()
  await recordSounds(open, "/", async page => {
    if (isRecording) await page.click("Record Dry Gulch").then(() => page.wait(3000, 1000))
    await page.setEventAge(age)
    for (let press = 0; press < 20; press++) {
      await page.wait(figure[press % figure.length] - 12, 1000)
      await page.waitWithoutFrames(8)
      await page.press("f")
      const found = (await page.textOf(".found h3")).split("|").filter(Boolean)

      await page.wait(4)
      heard.add((await page.textOf("#imagined")).replace(/\d+ legs/, "legs to spare"))
      heard.delete("Something with hooves")
      assert.deepEqual(new Set(found), heard, `Press ${press + 1} of ${figure} leaves the menagerie wrong.`)
    }
  })
  return heard
}

// The gaps between the clops, for each creature.
const figures = [
  [452], [300], [192, 192, 400], [152, 152, 152, 400], [300, 520], [180, 700], [420, 420, 200],
  [200], [100], [1000], [200, 652, 332, 900, 152, 480, 260, 800, 400], [72, 428],
]

await withChromium(async open => {
  await theLastPressFindsAWalker(open)
  for (const [isRecording, age] of [[false, 0], [true, 0], [true, 12]]) {
    const heard = []
    for (const figure of figures) heard.push(...await eachPressFindsWhatIsHeard(open, figure, isRecording, age))
    assert.equal(new Set(heard).size, 12, "Every creature is tried.")
  }
})
