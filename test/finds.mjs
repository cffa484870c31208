#!/usr/bin/env node
// Checks in the built site that a creature is found by a press that comes between two frames. A page
// test can't make one, since it has a frame at the end of every wait.
import assert from "node:assert/strict"
import { withChromium } from "./chromium.mjs"
import { recordSounds } from "./recording.mjs"

async function theLastPressFindsAWalker(open) {
  await recordSounds(open, "/", async page => {
    // The microphone's clock moves 4 ms at a time. With their ages, these are 450 ms apart.
    for (const [gap, age] of [[448, 0], [452, 2], [448, 0], [452, 2], [448, 0]]) {
      await page.wait(gap - 8)
      await page.waitWithoutFrames(8)
      await page.setEventAge(age)
      await page.press("f")
    }

    await page.wait(100)
    assert.equal(await page.textOf("#imagined"), "A walking horse")
    assert.equal(await page.textOf(".finds"), "1 of 12 found")
  })
}

await withChromium(async open => {
  await theLastPressFindsAWalker(open)
})
