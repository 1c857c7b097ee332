// Drives the built site in a real Chromium, which a script may kill. A page test can't do that.
import { spawn } from "node:child_process"
import { once } from "node:events"
import { existsSync, mkdtempSync, readFileSync, rmSync } from "node:fs"
import { createServer } from "node:http"
import { tmpdir } from "node:os"
import { delimiter, extname, join } from "node:path"
import { setTimeout as sleep } from "node:timers/promises"

const patience_ms = 20_000
const types = { ".html": "text/html", ".js": "text/javascript", ".css": "text/css" }

const program = process.env.CHROME_PATH || process.env.CHROME
  || process.env.PATH.split(delimiter)
    .flatMap(folder => ["chromium", "chromium-browser", "google-chrome"].map(it => join(folder, it)))
    .find(existsSync)

// Serves the site for as long as the script runs. Any other address is a blank page of that site.
const server = createServer((request, response) => {
  const file = join(process.env.SITE, request.url === "/" ? "index.html" : request.url)
  response.setHeader("content-type", types[extname(file)] ?? "text/html")
  response.end(existsSync(file) ? readFileSync(file) : "")
}).listen(0, "127.0.0.1").unref()
await once(server, "listening")

// A browser, whose profile outlasts each kill.
class Browser {
  profile = mkdtempSync(join(tmpdir(), "withy-cross-"))
  #process
  #replies = new Map()

  async open(address = "/", first_script = "") {
    if (!this.#process) this.#start()
    const { targetId } = await this.#send("Target.createTarget", { url: "about:blank" })
    const { sessionId } = await this.#send("Target.attachToTarget", { targetId, flatten: true })
    const tab = new Tab((method, params) => this.#send(method, params, sessionId))
    await tab.send("Page.enable")
    await tab.send("Page.addScriptToEvaluateOnNewDocument", { source: first_script })
    await tab.send("Page.navigate", { url: `http://127.0.0.1:${server.address().port}${address}` })
    return tab
  }

  kill() { return this.#end(() => process.kill(-this.#process.pid, "SIGKILL")) }

  // Everything is on disk after this.
  quit() { return this.#end(() => this.#send("Browser.close")) }

  async #end(stop) {
    if (!this.#process) return
    stop()
    await once(this.#process, "close")
    this.#process = undefined
  }

  #start() {
    const flags = ["--headless", "--no-sandbox", "--no-first-run", "--remote-debugging-pipe"]
    this.#process = spawn(program, [...flags, `--user-data-dir=${this.profile}`], {
      detached: true,
      stdio: ["ignore", "ignore", "ignore", "pipe", "pipe"],
    })

    let unread = ""
    this.#process.stdio[4].setEncoding("utf8").on("error", () => {}).on("data", text => {
      const messages = (unread + text).split("\0")
      unread = messages.pop()
      for (const message of messages.map(it => JSON.parse(it))) {
        this.#replies.get(message.id)?.(message)
      }
    })
  }

  async #send(method, params, sessionId) {
    const id = this.#replies.size + 1
    const reply = new Promise(resolve => this.#replies.set(id, resolve))
    this.#process.stdio[3].write(JSON.stringify({ id, method, params, sessionId }) + "\0")
    return (await reply).result
  }
}

class Tab {
  constructor(send) { this.send = send }

  async evaluate(expression) {
    const options = { expression, returnByValue: true, awaitPromise: true }
    return (await this.send("Runtime.evaluate", options))?.result.value
  }

  // Waits for an expression to have this value.
  async expect(expression, expected) {
    let found
    for (const end = Date.now() + patience_ms; Date.now() < end; await sleep(20)) {
      found = JSON.stringify(await this.evaluate(expression))
      if (found === JSON.stringify(expected)) return
    }

    throw new Error(`${expression}\n is ${found}, and not ${JSON.stringify(expected)}`)
  }

  shows(selector, texts) {
    return this.expect(`[...document.querySelectorAll("${selector}")].map(it => it.textContent)`, texts)
  }

  async press(...labels) {
    for (const label of labels) {
      const control = `[...document.querySelectorAll("button, label")]
        .find(it => it.textContent.trim() === "${label}")`
      await this.expect(`${control}?.matches(":not([aria-disabled=true])")`, true)
      await this.evaluate(`${control}.click()`)
    }
  }
}

// Runs a test in a browser of its own.
export async function test(title, steps) {
  const browser = new Browser()
  try {
    await steps(browser)
    console.log(`passed: ${title}`)
  } catch (error) {
    console.log(`FAILED: ${title}\n ${error.message}`)
    process.exitCode = 1
  } finally {
    await browser.kill()
    rmSync(browser.profile, { recursive: true, force: true, maxRetries: 5 })
  }
}
