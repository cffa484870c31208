#!/usr/bin/env node
// Measures the built site in windows of many sizes. The microphone holds the film still meanwhile.
import assert from "node:assert/strict"
import { withChromium } from "./chromium.mjs"
import { recordSounds } from "./recording.mjs"

// These run in the page.
const measures = {
  // The boxes of the lines of an element's words, wherever they've ended up.
  wordsOf(element) {
    const walker = document.createTreeWalker(element, NodeFilter.SHOW_TEXT)
    const boxes = []
    while (walker.nextNode()) {
      if (walker.currentNode.parentElement.closest(".sr-only")) continue
      const range = document.createRange()
      range.selectNodeContents(walker.currentNode)
      boxes.push(...range.getClientRects())
    }
    return boxes
  },

  isInside(box, outer) {
    return box.left > outer.left - 1 && box.right < outer.right + 1 && box.top > outer.top - 1 && box.bottom < outer.bottom + 1
  },

  spillingButtons() {
    return [...document.querySelectorAll("button")]
      .filter(button => !measures.wordsOf(button).every(box => measures.isInside(box, button.getBoundingClientRect())))
      .map(button => button.textContent)
  },

  // Something that's fixed to the window may only meet the shells once the page has been scrolled.
  controlsOverShells() {
    if (!window.shells) return []
    return ["start", "center", "end"].flatMap(block => {
      shells.scrollIntoView({ block })
      const { left, right, top, bottom } = shells.getBoundingClientRect()
      const overlaps = box => box.left < right && box.right > left && box.top < bottom && box.bottom > top
      return [...document.querySelectorAll("button:not(#shells), a, input, .toast")]
        .filter(control => [control.getBoundingClientRect(), ...measures.wordsOf(control)].some(overlaps))
        .filter(control => {
          // A notice that doesn't fit in its list is scrolled out of sight.
          const list = control.closest(".toasts")
          return !list || getComputedStyle(list).overflowY == "visible" || overlaps(list.getBoundingClientRect())
        })
        .map(control => control.textContent)
    })
  },

  // It's inside the window, its caption and anything between that could clip it, and isn't tiny.
  isReadable(name) {
    const frames = [document.documentElement, name.closest("figure"), name.closest("figcaption"), name]
    return parseFloat(getComputedStyle(name).fontSize) >= 14
      && measures.wordsOf(name).every(box => frames.every(frame => measures.isInside(box, frame.getBoundingClientRect())))
  },

  places() { return [...document.querySelectorAll(".strip, #shells")].map(it => it.getBoundingClientRect().top + scrollY) },

  scrollsSideways() { return document.documentElement.scrollWidth > document.documentElement.clientWidth },
}

const saved = {
  progress: { creatures: [], best_scores: { stranger: 100, gulch: 100, express: 100 } },
  ...Object.fromEntries(["stranger", "gulch", "express"].map(scene => [`take/${scene}`, { taps: [1200] }])),
}

const visit = (open, address, steps) => recordSounds(open, address, async page => {
  await page.run(`window.measures = { ${Object.values(measures)} }`)
  await steps(page)
}, saved)

async function resize(page, [width, height], hasTouch) {
  await page.send("Emulation.setDeviceMetricsOverride", { width, height, deviceScaleFactor: 1, mobile: false })
  await page.send("Emulation.setTouchEmulationEnabled", { enabled: hasTouch })
}

async function theEdgeOfTheShellsClops(open, size) {
  const parts = [0.05, 0.15, 0.25, 0.35, 0.5, 0.65, 0.8, 0.95]
  const sounds = await visit(open, "/", async page => {
    await resize(page, size, true)
    for (const part of parts) {
      const { left, top, height } = await page.run(`shells.scrollIntoView(), shells.getBoundingClientRect().toJSON()`)
      await page.send("Input.dispatchTouchEvent", { type: "touchStart", touchPoints: [{ x: left + 30, y: top + part * height }] })
      await page.send("Input.dispatchTouchEvent", { type: "touchEnd", touchPoints: [] })
      await page.wait(300)
    }

    assert.equal(await page.textOf("#on-film"), "Walk", `The gait changed at ${size}.`)
    assert.equal(await page.textOf(".best"), "Best 100%|Best 100%|Best 100%")
    assert.deepEqual(await page.run("measures.spillingButtons()"), [], `Words spill at ${size}.`)
  })
  assert.equal(sounds.length, parts.length, `A touch wasn't a clop at ${size}.`)
}

async function theDrunkHorseCanBeRead(open, size) {
  await visit(open, "/?taps=1200-1900-2150-2700-3600-3850-4500-4750-5600-6150-6350&scene=stranger", async page => {
    await resize(page, size, size[0] < 1000)
    const places = []
    for (const [time, ending] of [[6400, ""], [9000, ", standing still"]]) {
      await page.run(`Object.assign(document.querySelector(".transport input"), { value: ${time} })
        .dispatchEvent(new Event("input", { bubbles: true }))`)
      await page.wait(100)
      assert.equal(await page.textOf("#imagined"), `A horse fresh from the saloon${ending}`)
      assert(await page.run("measures.isReadable(imagined)"), `The caption at ${time} can't be read at ${size}.`)
      places.push(await page.run("measures.places()"))
    }
    assert.deepEqual(places[0], places[1], `The strip moves at ${size}.`)

    await page.click("Record your own")
    await page.wait(100)
    const isInSight = await page.run(`[...document.querySelectorAll(".screen, .strip, #shells")]
      .every(it => measures.isInside(it.getBoundingClientRect(), new DOMRect(0, 0, innerWidth, innerHeight)))`)
    assert(isInSight, `A take has to be scrolled at ${size}.`)
  })
}

// These include each side of the widths and heights where the layout changes.
const widths = [320, 375, 480, 568, 640, 641, 768, 844, 860, 861, 932, 1024, 1366, 1920]
const heights = [320, 390, 430, 520, 521, 553, 625, 664, 800, 1024]
const sizes = widths.flatMap(width => heights.map(height => [width, height]))

const hideTab = `Object.defineProperties(document, { hidden: { value: true }, visibilityState: { value: "hidden" } })
  document.dispatchEvent(new Event("visibilitychange", { bubbles: true }))`

// Each has its address, the buttons that lead to it, and something that's only shown there.
const views = {
  rehearsal: ["/", [], ".last-take"],
  notices: ["/?taps=damaged", ["Record The Stranger", hideTab], ".toast + .toast"],
  take: ["/", ["Record The Night Express"], ".on-air"],
  "punch-in": ["/", ["Last take", "Punch in on Canter behind the rock"], "#lamp"],
  screening: ["/", ["Last take"], ".bench"],
  "friend's take": ["/?taps=1200&scene=express", [], ".transport"],
}

async function atEverySize(open, view, check) {
  const [address, steps, landmark] = views[view]
  await visit(open, address, async page => {
    for (const step of steps) {
      await (step == hideTab ? page.run(step) : page.click(step))
      await page.wait(100)
    }

    assert(await page.run(`!!document.querySelector("${landmark}")`), `The ${view} isn't showing.`)
    for (const hasTouch of [true, false]) {
      for (const size of sizes) {
        await resize(page, size, hasTouch)
        await check(page, `in the ${view} at ${size.join(" by ")}${hasTouch ? ", with touch" : ""}`)
      }
    }
  })
}

async function controlsKeepToThemselves(page, where) {
  const found = await page.run("[measures.controlsOverShells(), measures.spillingButtons(), measures.scrollsSideways()]")
  assert.deepEqual(found[0], [], `A control lies over the shells ${where}.`)
  assert.deepEqual(found[1], [], `A button's words spill ${where}.`)
  assert(!found[2], `The page scrolls sideways ${where}.`)
}

const oddities = [
  "A limping horse", "A two-legged horse", "A three-legged horse", "A horse with 8 legs", "A horsipede",
  "An enormous horse", "A horse fresh from the saloon", "Two horses",
]
const captions = {
  "on-film": ["Halt", "Canter behind the rock", "Canter behind the train"],
  imagined: [
    "Nothing yet", "Something with hooves", "A walking horse", "A trotting horse", "A cantering horse",
    "A galloping horse", "A horse, standing still", ...oddities.flatMap(name => [name, `${name}, standing still`]),
  ],
}

// Each caption is written into the page in turn, since clopping them all at each size would be slow.
async function everyCaptionFits(page, where) {
  const faults = await page.run(`Object.entries(${JSON.stringify(captions)}).flatMap(([id, texts]) => {
    const name = document.getElementById(id)
    const before = String(measures.places())
    return texts.flatMap(text => {
      name.firstChild.data = text
      if (!measures.isReadable(name)) return [text + " can't be read"]
      return String(measures.places()) == before ? [] : [text + " moves the strip"]
    })
  })`)
  assert.deepEqual(faults, [], `A caption doesn't fit ${where}.`)
}

async function theTakeFitsTheWindow(page, where) {
  const spare = await page.run("innerHeight - (shells.getBoundingClientRect().bottom - screens.getBoundingClientRect().top)")
  assert(spare >= 0, `The pictures, the strip and the shells don't fit ${where}.`)
}

await withChromium(async open => {
  for (const size of [[932, 430], [861, 400], [915, 412], [1024, 500], [1280, 585]]) {
    await theEdgeOfTheShellsClops(open, size)
  }
  for (const size of [[320, 568], [375, 553], [390, 664], [844, 390], [768, 1024], [1366, 625]]) {
    await theDrunkHorseCanBeRead(open, size)
  }
  for (const view in views) await atEverySize(open, view, controlsKeepToThemselves)
  await atEverySize(open, "take", everyCaptionFits)
  for (const view of ["take", "punch-in"]) await atEverySize(open, view, theTakeFitsTheWindow)
})
