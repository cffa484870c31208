// Works the built site's controls with microphone.js listening, for the scripts beside this file.
import assert from "node:assert/strict"
import fs from "node:fs"
import { clicking } from "./chromium.mjs"

const microphone = fs.readFileSync(new URL("microphone.js", import.meta.url), "utf8")

// Opens an address with nothing saved but `saved`, takes some steps, and returns the sounds that
// were heard, timed from the first step.
export async function recordSounds(open, address, steps, saved = {}) {
  const saving = Object.entries(saved).map(([key, value]) => `localStorage["${key}"] = '${JSON.stringify(value)}';`)
  const tab = await open(address, `localStorage.clear(); ${saving.join("")} ${microphone}`)
  await tab.until(`microphone.wait(20).then(() => !!document.querySelector(".strip"))`)
  await tab.run("microphone.wait(100)")
  const start = await tab.run("microphone.now()")
  const key = (type, key, code) => tab.send("Input.dispatchKeyEvent", { type, key, code })
  await steps({
    run: tab.run,
    send: tab.send,
    wait: (...times) => tab.run(`microphone.wait(${times})`),
    waitWithoutFrames: time => tab.run(`microphone.waitWithoutFrames(${time})`),
    setWakingTime: time => tab.run(`microphone.setWakingTime(${time})`),
    setCueingTime: time => tab.run(`microphone.setCueingTime(${time})`),
    setBufferTime: time => tab.run(`microphone.setBufferTime(${time})`),
    setEventAge: time => tab.run(`microphone.setEventAge(${time})`),
    stopSound: reported => tab.run(`microphone.stopSound("${reported}")`),
    startSound: () => tab.run("microphone.startSound()"),
    press: (name, code) => key("keyDown", name, code).then(() => key("keyUp", name, code)),
    touch: () => tab.run(`for (const type of ["pointerdown", "pointerup"]) {
      shells.dispatchEvent(new PointerEvent(type, { pointerType: "touch", bubbles: true }))
    }`),
    click: label => tab.run(clicking(label)),
    textOf: selector => tab.run(`[...document.querySelectorAll("${selector}")].map(it => it.textContent).join("|")`),
    filmPosition: () => tab.run("Math.round(microphone.filmPosition()) + 0"),
  })

  const sounds = await tab.run("microphone.stop()")
  await tab.close()
  return sounds.map(sound => ({ ...sound, time: sound.time - start }))
}

// Takes each [time, step] when the film gets to its time, and checks that the film keeps rolling.
// It's at `from` now. A time with no step is just waited for.
export async function followFilm(page, from, steps, frameLength = 20) {
  let now = from
  for (const [time, step] of steps.toSorted(([a], [b]) => a - b)) {
    // The microphone's clock moves 4 ms at a time, so a press may reach the page a little late.
    const arrival = from + Math.ceil((time - from) / 4) * 4
    await page.wait(arrival - now, frameLength)
    now = arrival
    assert.equal(await page.filmPosition(), now, "The film doesn't stop or jump.")
    await page.setEventAge(arrival - time)
    await step?.()
  }
}

// The steps that press F at these times.
export const pressesAt = (page, times) => times.map(time => [time, () => page.press("f")])
