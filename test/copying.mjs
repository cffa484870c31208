#!/usr/bin/env node
// Tries "Copy link" in a browser that won't copy, which a page test can't be given.
import assert from "node:assert/strict"
import { withChromium } from "./chromium.mjs"
import { linkTo, longestTake, walk } from "./fixtures.mjs"
import { followFilm, pressesAt, recordSounds } from "./recording.mjs"

const refuseToCopy = `navigator.clipboard.writeText = () => Promise.reject(new DOMException("No.", "NotAllowedError"))`
const removeClipboard = "delete Navigator.prototype.clipboard; document.execCommand = () => false"

async function theShownLinkPlaysTheTake(open) {
  let link
  await recordSounds(open, "/", async page => {
    await page.run(refuseToCopy)
    await page.click("Record The Stranger")
    await followFilm(page, -3000, pressesAt(page, walk), 252)
    await page.wait(23_000, 252)
    await page.click("Copy link")
    await page.wait(10_000, 252)
    link = await page.run("getSelection().toString()")
    await page.click("Retake")
    await page.wait(100)
    assert.equal(await page.run(`document.querySelectorAll("textarea, .toast").length`), 0)
  })

  const sounds = await recordSounds(open, `/${new URL(link).search}`, async page => {
    await page.click("Play")
    await page.wait(10_500, 252)
  })
  assert.deepEqual(sounds.map(sound => sound.film), walk)
}

async function theLongestLinkIsSelectedEachTime(open) {
  const tab = await open("/", `${removeClipboard}; localStorage.clear(); localStorage["take/gulch"] = '{"taps":[${longestTake}]}'`)
  await tab.click("Last take")
  const link = await tab.run("location.origin") + linkTo(longestTake, "gulch")
  for (let asked = 0; asked < 2; asked++) {
    await tab.click("Copy link")
    assert.equal(await tab.until("document.activeElement == uncopied && getSelection().toString()"), link)
    await tab.run("uncopied.setSelectionRange(0, 0)")
  }

  await tab.close()
}

// The friend's take has the same taps as the player's, so only the artist tells them apart.
async function theLinkGoesOnLeaving(open, way) {
  const tab = await open("/?taps=1200&scene=stranger", `${refuseToCopy}; localStorage["take/stranger"] = '{"taps":[1200]}'`)
  const press = key => tab.send("Input.dispatchKeyEvent", { type: "keyDown", key })
  for (const label of ["of 12 found", "Rehearse", "Last take", "Copy link"]) await tab.click(label)
  await tab.until("document.activeElement == uncopied")

  if (way == "Back") await tab.run("history.back()")
  else if (way == "r" || way == "Escape") await press(way)
  else await tab.click(way)
  await tab.until(`document.activeElement.id == "${way == "Back" ? "play" : "shells"}" && !window.uncopied`)

  await press("Escape")
  await tab.click("Last take")
  await tab.until(`document.body.innerText.includes("Your take") && !window.uncopied`)
  await tab.close()
}

async function theShownLinkFollowsAnEdit(open) {
  const tab = await open("/", `${refuseToCopy}; localStorage["take/stranger"] = '{"taps":[1200]}'`)
  for (const label of ["Last take", "Copy link"]) await tab.click(label)
  await tab.until(`uncopied.value.endsWith("/?taps=1200&scene=stranger")`)
  await tab.click("Later")
  await tab.until(`uncopied.value.endsWith("/?taps=1210&scene=stranger")`)
  await tab.close()
}

// A browser may ask the person first, and so refuse only after they've moved on.
async function aLateRefusalShowsNothing(open) {
  const tab = await open("/", `localStorage["take/stranger"] = '{"taps":[1200]}'
    navigator.clipboard.writeText = () => new Promise((_, reject) => window.refuse = reject)`)
  for (const label of ["Last take", "Copy link", "Rehearse", "Last take"]) await tab.click(label)
  const before = await tab.until("window.play && document.body.innerText")
  await tab.run(`refuse(new DOMException("No.", "NotAllowedError")), new Promise(done => setTimeout(done, 500))`)
  assert.equal(await tab.run("document.body.innerText"), before)
  await tab.close()
}

await withChromium(async open => {
  await theShownLinkPlaysTheTake(open)
  await theLongestLinkIsSelectedEachTime(open)
  for (const way of ["Retake", "Next scene", "Rehearse", "r", "Escape", "Back"]) await theLinkGoesOnLeaving(open, way)
  await theShownLinkFollowsAnEdit(open)
  await aLateRefusalShowsNothing(open)
})
