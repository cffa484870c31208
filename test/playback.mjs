#!/usr/bin/env node
// Checks the two ends of a take in the built site, which the page tests can't reach: that a tap is
// timed by its event's stamp, and what playback hands to Chromium's own audio clock.
import assert from "node:assert/strict"
import { spawn, spawnSync } from "node:child_process"
import fs from "node:fs"
import http from "node:http"
import os from "node:os"
import path from "node:path"
import { setTimeout as sleep } from "node:timers/promises"

const taps = [1203, 1237, 1237, 9001, 31700]

const chromium = process.env.CHROME_PATH ?? "chromium"
if (spawnSync(chromium, ["--version"]).error) {
  fs.writeFileSync(process.env.SKIP_FILE, "Chromium isn't installed.")
  process.exit(0)
}

const server = http.createServer((request, response) => {
  const name = request.url.split("?")[0].replace(/\/$/, "/index.html")
  response.setHeader("content-type", name.endsWith(".js") ? "text/javascript" : "text/html")
  fs.readFile(path.join(process.env.SITE, name), (_, body) => response.end(body))
})
await new Promise(resolve => server.listen(0, "127.0.0.1", resolve))

const profile = fs.mkdtempSync(path.join(os.tmpdir(), "playback-"))
const flags = ["--headless", "--no-sandbox", "--remote-debugging-pipe", `--user-data-dir=${profile}`]
const browser = spawn(chromium, flags, { stdio: ["ignore", "ignore", "ignore", "pipe", "pipe"] })
browser.on("exit", () => fs.rm(profile, { recursive: true, maxRetries: 5 }, () => {}))

// Chromium's protocol is JSON messages, each ended by a zero byte.
const waiting = []
let unread = ""
let sessionId
browser.stdio[4].on("data", chunk => {
  const messages = (unread + chunk).split("\0")
  unread = messages.pop()
  for (const { id, result } of messages.map(text => JSON.parse(text))) waiting[id]?.(result)
})

function send(method, params) {
  return new Promise(resolve => {
    const id = waiting.push(resolve) - 1
    browser.stdio[3].write(JSON.stringify({ id, method, params, sessionId }) + "\0")
  })
}

// Evaluates an expression in the page until it's true, and returns its value.
async function until(expression) {
  for (let tries = 0; tries < 300; tries++) {
    const reply = await send("Runtime.evaluate", { expression, returnByValue: true, userGesture: true })
    if (reply?.result.value) return reply.result.value
    await sleep(100)
  }
  throw new Error(`This never came true: ${expression}`)
}

try {
  const url = `http://127.0.0.1:${server.address().port}/?scene=stranger&taps=${taps.join("-")}`
  const { targetId } = await send("Target.createTarget", { url })
  sessionId = (await send("Target.attachToTarget", { targetId, flatten: true })).sessionId
  await until(`!!document.querySelector(".transport button")`)
  await until(`{
    window.clops = []
    AudioBufferSourceNode.prototype.start = function (when) {
      clops.push({ when, peak: Math.max(...this.buffer.getChannelData(0)) })
    }
    document.querySelector(".transport button").click()
    true
  }`)

  const clops = await until("clops.length > 0 && clops")
  const times = clops.map(clop => taps[0] + Math.round((clop.when - clops[0].when) * 1000))
  assert.deepEqual(times, taps)
  assert(clops.every(clop => clop.peak > 0.3), "A clop is silent.")

  // These two presses arrive together, but were made 250 ms apart. That's 50 units of the strip.
  await until(`document.querySelector("[aria-label=Rehearse]").click(), true`)
  const now = Date.now() / 1000
  for (const timestamp of [now - 0.25, now]) {
    await send("Input.dispatchKeyEvent", { type: "keyDown", key: "f", timestamp })
  }
  const [first, second] = await until(`{
    const boxes = [...document.querySelectorAll(".tap, .stray")].map(mark => mark.getBBox())
    boxes.length == 2 && boxes.map(box => box.x + box.width / 2)
  }`)
  assert.equal(Math.round(second - first), 50)
} finally {
  browser.kill()
  server.close()
}
