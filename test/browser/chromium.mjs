// Drives the built site in Chromium, for what a page test can't do: its clock stands still while
// the page works, and it has no forced colors.
import { spawn } from "node:child_process"
import { once } from "node:events"
import { mkdtemp, readFile, rm } from "node:fs/promises"
import { createServer } from "node:http"
import { tmpdir } from "node:os"
import { extname, join } from "node:path"
import { setTimeout as sleep } from "node:timers/promises"

export { sleep }

const shift = 8
const types = { ".html": "text/html", ".js": "text/javascript", ".svg": "image/svg+xml" }

async function serve(request, response) {
  const path = new URL(request.url, "http://site").pathname.replace(/\/$/, "/index.html")
  const body = await readFile(join(process.env.SITE, path)).catch(() => null)
  response.writeHead(body ? 200 : 404, { "content-type": types[extname(path)] ?? "text/plain" })
  response.end(body)
}

// Calls `steps` with a function that opens a tab with nothing saved, and tidies up afterwards.
export async function withChromium(steps) {
  const server = createServer(serve).listen(0, "127.0.0.1")
  const profile = await mkdtemp(join(tmpdir(), "water-trams-"))
  const flags = ["--headless", "--remote-debugging-pipe", `--user-data-dir=${profile}`]
  if (process.env.STET_NO_BROWSER_SANDBOX) flags.push("--no-sandbox")
  const chromium = spawn(process.env.CHROME_PATH ?? "chromium", flags, {
    stdio: ["ignore", "ignore", "ignore", "pipe", "pipe"],
    timeout: 300_000,
  })

  const exited = once(chromium, "exit")
  const send = connect(chromium)
  try {
    await steps(() => openTab(send, `http://127.0.0.1:${server.address().port}`))
  } finally {
    chromium.kill()
    await exited
    server.close()
    await rm(profile, { recursive: true, force: true, maxRetries: 10 })
  }
}

// Gives a function that sends one command of the DevTools protocol, and waits for its answer.
function connect(chromium) {
  const waiting = new Map()
  let sent = 0, unread = ""
  chromium.stdio[4].setEncoding("utf8").on("data", text => {
    const messages = (unread + text).split("\0")
    unread = messages.pop()
    for (const message of messages.map(JSON.parse)) waiting.get(message.id)?.(message)
  })

  chromium.on("exit", () => waiting.forEach(answer => answer({ error: { message: "it exited" } })))
  return async (method, params, sessionId) => {
    chromium.stdio[3].write(JSON.stringify({ id: ++sent, method, params, sessionId }) + "\0")
    const { result, error } = await new Promise(answer => waiting.set(sent, answer))
    if (error) throw new Error(`Chromium couldn't do ${method}: ${error.message}`)
    return result
  }
}

async function openTab(sendToBrowser, origin) {
  const { browserContextId } = await sendToBrowser("Target.createBrowserContext")
  const target = await sendToBrowser("Target.createTarget", { url: "about:blank", browserContextId })
  const { sessionId } = await sendToBrowser("Target.attachToTarget", { ...target, flatten: true })
  const send = (method, params) => sendToBrowser(method, params, sessionId)
  const input = (kind, at, event) => send(`Input.dispatch${kind}`, { ...event, timestamp: at && at / 1000 })

  const tab = {
    send,
    close: () => sendToBrowser("Target.disposeBrowserContext", { browserContextId }),

    resize: (width, height, deviceScaleFactor = 1) =>
      send("Emulation.setDeviceMetricsOverride", { width, height, deviceScaleFactor, mobile: false }),

    async openTown(number) {
      await send("Page.navigate", { url: `${origin}/?town=${number}` })
      await tab.waitFor("#guide")
    },

    // Runs a function in the page.
    async run(inPage, ...values) {
      const expression = `(${inPage})(...${JSON.stringify(values)})`
      const answer = await send("Runtime.evaluate", { expression, returnByValue: true, awaitPromise: true })
      if (answer.exceptionDetails) throw new Error(answer.exceptionDetails.exception.description)
      return answer.result.value
    },

    texts: selector =>
      tab.run(selector => [...document.querySelectorAll(selector)].map(it => it.textContent), selector),

    box: selector =>
      tab.run(selector => document.querySelector(selector).getBoundingClientRect().toJSON(), selector),

    async waitFor(selector) {
      while ((await tab.texts(selector)).length == 0) await sleep(20)
    },

    // A press is sent at once, however busy the page is. `at` says when it was made, if not now.
    press: (key, { at } = {}) =>
      Promise.all(["keyDown", "keyUp"].map(type =>
        input("KeyEvent", at, { type, key, modifiers: /^[A-Z]$/.test(key) ? shift : 0 }))),

    click: ({ x, y }, { at, clickCount = 1 } = {}) =>
      Promise.all(["mousePressed", "mouseReleased"].map(type =>
        input("MouseEvent", at, { type, x, y, button: "left", clickCount }))),

    tap: (point, { at } = {}) =>
      Promise.all([
        input("TouchEvent", at, { type: "touchStart", touchPoints: [point] }),
        input("TouchEvent", at, { type: "touchEnd", touchPoints: [] }),
      ]),
  }

  return tab
}

export const middleOf = box => ({ x: box.x + box.width / 2, y: box.y + box.height / 2 })
