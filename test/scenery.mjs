#!/usr/bin/env node
// Checks in the built site that no part of the horse can be seen while its footfalls count as hidden.
import assert from "node:assert/strict"
import { withChromium } from "./chromium.mjs"

// The first and the last footfall behind each piece of scenery, worked out from the scenes' scripts.
const hidden = {
  stranger: [15_000, 17_100, 25_860, 26_240],
  gulch: [13_400, 18_350, 30_880, 32_040],
  express: [6660, 7040, 17_280, 21_560],
}

// Counts the points, 4 pixels apart, where the horse or its rider is the topmost shape.
const countShowing = `{
  const star = document.querySelector(".star")
  const { left, right, top, bottom } = star.getBoundingClientRect()
  let showing = 0
  for (let x = left; x < right; x += 4) {
    for (let y = top; y < bottom; y += 4) showing += star.contains(document.elementFromPoint(x, y))
  }
  showing
}`

await withChromium(async open => {
  for (const [scene, times] of Object.entries(hidden)) {
    const tab = await open(`/?scene=${scene}&taps=`)
    await tab.send("Emulation.setDeviceMetricsOverride", { width: 1280, height: 800, deviceScaleFactor: 1, mobile: false })
    await tab.until(`!!document.querySelector(".transport input")`)

    async function showingAt(time) {
      await tab.run(`{
        const slider = document.querySelector(".transport input")
        Object.assign(slider, { step: 1, value: ${time} }).dispatchEvent(new Event("input", { bubbles: true }))
      }`)
      await tab.until(`document.querySelector(".strip > g").getAttribute("transform") == "translate(${-time / 5} 0)"`)
      return tab.run(countShowing)
    }

    assert(await showingAt(2000) > 300, `The horse can't be seen in the open in ${scene}.`)
    for (const time of times) assert.equal(await showingAt(time), 0, `The horse shows at ${time} in ${scene}.`)
    await tab.close()
  }
})
