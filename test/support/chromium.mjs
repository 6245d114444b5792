// Opens the built site in Chromium, for what Stet's page tests can't arrange, such as a slow
// processor on a real clock, lost canvases or forced colors.
import { spawn } from "node:child_process"
import { once } from "node:events"
import { mkdtemp, readFile, rm } from "node:fs/promises"
import { createServer } from "node:http"
import { tmpdir } from "node:os"
import { extname, join } from "node:path"
import { setTimeout as sleep } from "node:timers/promises"

const types = { ".html": "text/html", ".js": "text/javascript", ".css": "text/css", ".svg": "image/svg+xml" }

async function serve(request, response) {
  const { pathname } = new URL(request.url, "http://site")
  const file = join(process.env.SITE, pathname === "/" ? "index.html" : pathname)
  const body = await readFile(file).catch(() => null)
  response.writeHead(body ? 200 : 404, { "content-type": types[extname(file)] ?? "text/plain" }).end(body)
}

// Returns a function that sends one DevTools command, and waits for its result.
function connect(chromium) {
  const waiting = new Map()
  let sent = 0, unfinished = ""
  chromium.stdio[4].setEncoding("utf8").on("data", text => {
    const messages = (unfinished + text).split("\0")
    unfinished = messages.pop()
    for (const message of messages.map(JSON.parse)) waiting.get(message.id)?.(message)
  })

  return (method, params = {}, sessionId) => new Promise((resolve, reject) => {
    waiting.set(++sent, ({ result, error }) => error ? reject(Error(`${method}: ${error.message}`)) : resolve(result))
    setTimeout(() => reject(Error(`${method} got no answer: ${JSON.stringify(params)}`)), 60_000).unref()
    chromium.stdio[3].write(JSON.stringify({ id: sent, method, params, sessionId }) + "\0")
  })
}

// Runs `steps` in a new browser, and clears up after it.
export async function withTab(flags, steps) {
  const server = createServer(serve).listen(0, "127.0.0.1")
  const profile = await mkdtemp(join(tmpdir(), "dormitory-"))
  const sandbox = process.env.STET_NO_BROWSER_SANDBOX ? ["--no-sandbox"] : []
  const chromium = spawn(
    process.env.CHROME_PATH ?? "chromium",
    ["--headless", "--remote-debugging-pipe", "--disable-back-forward-cache", `--user-data-dir=${profile}`, ...sandbox, ...flags],
    { stdio: ["ignore", "ignore", "ignore", "pipe", "pipe"] },
  )
  const exit = once(chromium, "exit")
  const send = connect(chromium)
  try {
    const { targetId } = await send("Target.createTarget", { url: "about:blank" })
    const { sessionId } = await send("Target.attachToTarget", { targetId, flatten: true })
    await steps(new Tab(`http://127.0.0.1:${server.address().port}`, send, sessionId))
  } finally {
    chromium.kill()
    await exit
    server.close()
    await rm(profile, { recursive: true, maxRetries: 5 })
  }
}

class Tab {
  constructor(origin, sendToBrowser, session) {
    Object.assign(this, { origin, sendToBrowser })
    this.send = (method, params) => sendToBrowser(method, params, session)
  }

  // Calls a function in the page.
  async run(code, ...values) {
    const expression = `(${code})(...${JSON.stringify(values)})`
    const { result, exceptionDetails } = await this.send("Runtime.evaluate", { expression, awaitPromise: true, returnByValue: true })
    if (exceptionDetails) throw Error(exceptionDetails.exception.description)
    return result.value
  }

  async until(condition, ...values) {
    for (let tries = 0; !await this.run(condition, ...values); tries++) {
      if (tries === 600) throw Error(`This never became true: ${condition}`)
      await sleep(50)
    }
  }

  // Waits until the page has drawn what it knows.
  async settle() {
    await this.run(async () => { for (let frame = 0; frame < 3; frame++) await new Promise(requestAnimationFrame) })
  }

  async visit(address) {
    await this.send("Page.navigate", { url: this.origin + address })
    await this.until(() => document.querySelector(".door") !== null && location.search === "")
    await this.settle()
  }

  async visitAsNewcomer(address) {
    await this.send("Storage.clearDataForOrigin", { origin: this.origin, storageTypes: "local_storage" })
    await this.visit(address)
  }

  resize(width, height, { mobile = false, deviceScaleFactor = 1 } = {}) {
    return this.send("Emulation.setDeviceMetricsOverride", { width, height, mobile, deviceScaleFactor })
  }

  emulate(media) {
    return this.send("Emulation.setEmulatedMedia", { features: Object.entries(media).map(([name, value]) => ({ name, value })) })
  }

  // Calls a function in the page, on the button that has this label.
  withButton(label, code) {
    return this.run(`label => (${code})([...document.querySelectorAll("button")].find(button =>
      (button.ariaLabel ?? button.querySelector("abbr")?.title ?? button.textContent) === label))`, label)
  }

  box(label) {
    return this.withButton(label, button => button.getBoundingClientRect().toJSON())
  }

  // Presses buttons as a key would, wherever they are.
  async press(...labels) {
    for (const label of labels) {
      await this.withButton(label, button => button.click())
      await this.settle()
    }
  }

  texts(selector) {
    return this.run(selector => [...document.querySelectorAll(selector)].map(match => match.textContent), selector)
  }

  async latestAttempt() {
    return JSON.parse(await this.run(() => localStorage.diary)).entries.at(-1).attempt
  }
}
