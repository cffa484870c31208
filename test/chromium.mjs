// Opens the built site in Chromium, for the scripts beside this file.
import { spawn, spawnSync } from "node:child_process"
import fs from "node:fs"
import http from "node:http"
import os from "node:os"
import path from "node:path"
import { setTimeout as sleep } from "node:timers/promises"

// Calls `work` with a function that opens an address in a new tab.
export async function withChromium(work) {
  const chromium = process.env.CHROME_PATH ?? "chromium"
  if (spawnSync(chromium, ["--version"]).error) {
    fs.writeFileSync(process.env.SKIP_FILE, "Chromium isn't installed.")
    return
  }

  // The longest link is 24 KB, which is over Node's usual limit.
  const server = http.createServer({ maxHeaderSize: 64_000 }, (request, response) => {
    const name = request.url.split("?")[0].replace(/\/$/, "/index.html")
    response.setHeader("content-type", name.endsWith(".js") ? "text/javascript" : "text/html")
    fs.readFile(path.join(process.env.SITE, name), (_, body) => response.end(body))
  })
  await new Promise(resolve => server.listen(0, "127.0.0.1", resolve))

  const profile = fs.mkdtempSync(path.join(os.tmpdir(), "coconuts-"))
  const flags = ["--headless", "--no-sandbox", "--remote-debugging-pipe", `--user-data-dir=${profile}`]
  const browser = spawn(chromium, flags, { stdio: ["ignore", "ignore", "ignore", "pipe", "pipe"] })
  browser.on("exit", () => fs.rm(profile, { recursive: true, maxRetries: 5 }, () => {}))

  const send = connect(browser)
  const origin = `http://127.0.0.1:${server.address().port}`
  try {
    await work((address, prelude) => openTab(send, origin + address, prelude))
  } finally {
    browser.kill()
    server.close()
  }
}

// Chromium's protocol is JSON messages, each ended by a zero byte.
function connect(browser) {
  const waiting = []
  let unread = ""
  browser.stdio[4].on("data", chunk => {
    const messages = (unread + chunk).split("\0")
    unread = messages.pop()
    for (const { id, result } of messages.map(text => JSON.parse(text))) waiting[id]?.(result)
  })

  return (method, params, sessionId) => new Promise(resolve => {
    const id = waiting.push(resolve) - 1
    browser.stdio[3].write(JSON.stringify({ id, method, params, sessionId }) + "\0")
  })
}

// An expression that clicks the first button or link with these words in its label, and is then true.
export const clicking = label => `[...document.querySelectorAll("button, a")]
  .find(control => (control.ariaLabel ?? control.innerText).includes(${JSON.stringify(label)}))
  .click(), true`

// `prelude` is JavaScript to run in the tab before the page's own.
async function openTab(sendToBrowser, url, prelude = "") {
  const { targetId } = await sendToBrowser("Target.createTarget", { url: "about:blank" })
  const { sessionId } = await sendToBrowser("Target.attachToTarget", { targetId, flatten: true })
  const send = (method, params) => sendToBrowser(method, params, sessionId)
  const evaluate = expression =>
    send("Runtime.evaluate", { expression, awaitPromise: true, returnByValue: true, userGesture: true })

  await send("Page.enable")
  await send("Page.addScriptToEvaluateOnNewDocument", { source: prelude })
  await send("Page.navigate", { url })

  return {
    send,
    close: () => sendToBrowser("Target.closeTarget", { targetId }),

    // Evaluates an expression in the page once, and returns its value.
    async run(expression) {
      const { result, exceptionDetails } = await evaluate(expression)
      if (exceptionDetails) throw new Error(result.description)
      return result.value
    },

    // Evaluates an expression in the page until it's true, and returns its value.
    async until(expression) {
      for (let tries = 0; tries < 300; tries++) {
        const reply = await evaluate(expression)
        if (reply?.result.value && !reply.exceptionDetails) return reply.result.value
        await sleep(100)
      }
      throw new Error(`This never came true: ${expression}`)
    },

    // Waits until the control is there.
    click(label) { return this.until(clicking(label)) },
  }
}
