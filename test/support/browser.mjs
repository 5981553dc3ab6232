// Drives the built site in Chromium, for what a page test can't set up: the browser's text size,
// forced colors, a request that hangs, and tabs that really run at the same time.
import { spawn } from "node:child_process"
import { mkdtempSync, readFileSync, rmSync } from "node:fs"
import { createServer } from "node:http"
import { tmpdir } from "node:os"
import { extname, join } from "node:path"
import { setTimeout as sleep } from "node:timers/promises"

const types = { ".html": "text/html", ".js": "text/javascript", ".css": "text/css", ".svg": "image/svg+xml" }

function turn(words) {
  const [, line, piece, steps, direction] = words.match(/^(?:(\d+): )?(\w+) (\d) (\w+)$/)
  const order = { piece, steps: Number(steps), direction }
  return line ? { revise: [line - 1, order] } : { write: order }
}

// Serves the site. A request for which `site.holds()` is true hangs until `site.release()`.
async function serve() {
  const held = []
  const server = createServer((request, response) => {
    const file = request.url === "/" ? "index.html" : request.url
    const answer = () => {
      response.setHeader("content-type", types[extname(file)] ?? "text/html")
      response.setHeader("cache-control", "no-store")
      try {
        response.end(file === "/blank" ? "" : readFileSync(join(process.env.SITE, file)))
      } catch {
        response.writeHead(404).end()
      }
    }
    if (extname(file) !== ".svg" && site.holds()) held.push(answer)
    else answer()
  })
  await new Promise(resolve => server.listen(0, "127.0.0.1", resolve))
  const site = {
    url: `http://127.0.0.1:${server.address().port}`,
    holds: () => false,
    release() {
      site.holds = () => false
      held.splice(0).forEach(answer => answer())
    },
  }
  return site
}

const profile = mkdtempSync(join(tmpdir(), "goose-"))
const chromium = spawn(
  process.env.CHROME_PATH || process.env.CHROME || "chromium",
  ["--headless", "--no-sandbox", "--remote-debugging-pipe", "--hide-scrollbars", `--user-data-dir=${profile}`],
  { stdio: ["ignore", "ignore", "ignore", "pipe", "pipe"] },
)

const replies = new Map()
let lastId = 0, unread = ""
chromium.stdio[4].setEncoding("utf8").on("data", text => {
  const messages = (unread + text).split("\0")
  unread = messages.pop()
  for (const message of messages.map(text => JSON.parse(text))) replies.get(message.id)?.(message)
})

async function send(method, params = {}, sessionId) {
  const id = ++lastId
  chromium.stdio[3].write(JSON.stringify({ id, method, params, sessionId }) + "\0")
  const { result, error } = await new Promise(resolve => replies.set(id, resolve))
  if (error) throw new Error(`${method}: ${error.message}`)
  return result
}

class Tab {
  constructor(site, context, session) { Object.assign(this, { site, context, session }) }

  static async open(site, context) {
    const { targetId } = await send("Target.createTarget", { url: "about:blank", browserContextId: context, newWindow: true })
    const { sessionId } = await send("Target.attachToTarget", { targetId, flatten: true })
    return new Tab(site, context, sessionId)
  }

  send(method, params) { return send(method, params, this.session) }

  // Calls a function in the page. It can't capture anything.
  async run(work, ...values) {
    const expression = `(${work})(...${JSON.stringify(values)})`
    const { result, exceptionDetails } = await this.send("Runtime.evaluate", { expression, awaitPromise: true, returnByValue: true })
    if (exceptionDetails) throw new Error(exceptionDetails.exception.description)
    return result.value
  }

  async until(condition, ...values) {
    for (const end = Date.now() + 20_000; Date.now() < end; await sleep(10)) {
      if (await this.run(condition, ...values)) return
    }
    throw new Error(`after 20 s, still not ${condition} ${values}`)
  }

  waitFor(text) { return this.until(text => document.body?.textContent.includes(text), text) }

  async load() {
    await this.send("Page.navigate", { url: this.site.url })
    await this.waitFor("The Record")
    return this
  }

  async another() { return (await Tab.open(this.site, this.context)).load() }

  // Clicks the control with each name, in turn.
  async click(...names) {
    for (const name of names) {
      await this.until(name => {
        const control = [...document.querySelectorAll("button, input")]
          .find(control => (control.ariaLabel ?? control.textContent.trim()) === name)
        control?.focus()
        control?.click()
        return Boolean(control)
      }, name)
    }
  }

  texts(selector) {
    return this.run(selector => [...document.querySelectorAll(selector)].map(found => found.textContent), selector)
  }

  async resize(width, height, textSize) {
    if (textSize !== this.textSize) await this.send("Page.setFontSizes", { fontSizes: { standard: textSize } })
    this.textSize = textSize
    await this.send("Emulation.setDeviceMetricsOverride", { width, height, deviceScaleFactor: 1, mobile: false })
  }

  // Nothing is measured halfway through an animation.
  setMedia(features = {}) {
    const all = Object.entries({ "prefers-reduced-motion": "reduce", ...features })
    return this.send("Emulation.setEmulatedMedia", { features: all.map(([name, value]) => ({ name, value })) })
  }

  close() { return send("Target.disposeBrowserContext", { browserContextId: this.context }) }
}

// Opens a saved game in a browser that shares nothing with any other.
export async function openGame(turns, opponent = "goose") {
  const { browserContextId } = await send("Target.createBrowserContext")
  const tab = await Tab.open(await serve(), browserContextId)
  await tab.send("Page.navigate", { url: `${tab.site.url}/blank` })
  await tab.run(text => localStorage.setItem("goose-history", text), JSON.stringify({ opponent, turns: turns.map(turn) }))
  await tab.setMedia()
  return tab.load()
}

// Runs the tests, several at a time since they mostly wait, and ends the script.
export async function runTests(tests) {
  const waiting = Object.entries(tests).values()
  let failures = 0
  await Promise.all(Array.from({ length: 4 }, async () => {
    for (const [title, test] of waiting) {
      try {
        await test()
        console.log(`ok: ${title}`)
      } catch (error) {
        failures += 1
        console.log(`FAILED: ${title}\n${error.message}`)
      }
    }
  }))

  send("Browser.close")
  await new Promise(resolve => chromium.on("exit", resolve))
  rmSync(profile, { recursive: true, force: true, maxRetries: 10 })
  process.exit(failures === 0 ? 0 : 1)
}
