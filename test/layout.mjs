#!/usr/bin/env node
// Measures the built site in windows of many sizes. The microphone holds the film still meanwhile.
import assert from "node:assert/strict"
import { withChromium } from "./chromium.mjs"
import { recordSounds } from "./recording.mjs"

// These run in the page.
const measures = {
  // The boxes of the lines of an element's words, wherever they've ended up.
  wordsOf(element) {
    const walker = document.createTreeWalker(element, NodeFilter.SHOW_TEXT)
    const boxes = []
    while (walker.nextNode()) {
      if (walker.currentNode.parentElement.closest(".sr-only")) continue
      const range = document.createRange()
      range.selectNodeContents(walker.currentNode)
      boxes.push(...range.getClientRects())
    }
    return boxes
  },

  isInside(box, outer) {
    return box.left > outer.left - 1 && box.right < outer.right + 1 && box.top > outer.top - 1 && box.bottom < outer.bottom + 1
  },

  spillingButtons() {
    return [...document.querySelectorAll("button")]
      .filter(button => !measures.wordsOf(button).every(box => measures.isInside(box, button.getBoundingClientRect())))
      .map(button => button.textContent)
  },
}

const saved = {
  progress: { creatures: [], best_scores: { stranger: 100, gulch: 100, express: 100 } },
  ...Object.fromEntries(["stranger", "gulch", "express"].map(scene => [`take/${scene}`, { taps: [1200] }])),
}

const visit = (open, address, steps) => recordSounds(open, address, async page => {
  await page.run(`window.measures = { ${Object.values(measures)} }`)
  await steps(page)
}, saved)

async function resize(page, [width, height], hasTouch) {
  await page.send("Emulation.setDeviceMetricsOverride", { width, height, deviceScaleFactor: 1, mobile: false })
  await page.send("Emulation.setTouchEmulationEnabled", { enabled: hasTouch })
}

async function theEdgeOfTheShellsClops(open, size) {
  const heights = [0.05, 0.15, 0.25, 0.35, 0.5, 0.65, 0.8, 0.95]
  const sounds = await visit(open, "/", async page => {
    await resize(page, size, true)
    for (const part of heights) {
      const { left, top, height } = await page.run(`shells.scrollIntoView(), shells.getBoundingClientRect().toJSON()`)
      await page.send("Input.dispatchTouchEvent", { type: "touchStart", touchPoints: [{ x: left + 30, y: top + part * height }] })
      await page.send("Input.dispatchTouchEvent", { type: "touchEnd", touchPoints: [] })
      await page.wait(300)
    }

    assert.equal(await page.textOf("#on-film"), "Walk", `The gait changed at ${size}.`)
    assert.equal(await page.textOf(".best"), "Best 100%|Best 100%|Best 100%")
    assert.deepEqual(await page.run("measures.spillingButtons()"), [], `Words spill at ${size}.`)
  })
  assert.equal(sounds.length, heights.length, `A touch wasn't a clop at ${size}.`)
}

await withChromium(async open => {
  for (const size of [[932, 430], [861, 400], [915, 412], [1024, 500], [1280, 585]]) {
    await theEdgeOfTheShellsClops(open, size)
  }
})
