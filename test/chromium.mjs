// Drives the built page in Chromium, for what a page test can't do: its tabs only take turns.
import { spawn, spawnSync } from "node:child_process"
import { mkdtempSync, readFileSync, rmSync, writeFileSync } from "node:fs"
import { createServer } from "node:http"
import { tmpdir } from "node:os"
import { extname, join } from "node:path"
import { isDeepStrictEqual } from "node:util"

export const sleep = ms => new Promise(resolve => setTimeout(resolve, ms))

const types = { ".html": "text/html", ".js": "text/javascript", ".css": "text/css", ".svg": "image/svg+xml" }

// Serves the site, and an empty page at /elsewhere.
function serve(request, response) {
  const path = new URL(request.url, origin).pathname.replace(/^\/$/, "/index.html")
  try {
    const body = path === "/elsewhere" ? "<title>Elsewhere</title>" : readFileSync(join(process.env.SITE, path))
    response.writeHead(200, { "content-type": types[extname(path)] ?? "text/html" }).end(body)
  } catch {
    response.writeHead(404).end()
  }
}

const server = createServer(serve).unref()
await new Promise(resolve => server.listen(0, "127.0.0.1", resolve))
const origin = `http://127.0.0.1:${server.address().port}`

const program = [process.env.CHROME_PATH, process.env.CHROME, "chromium", "chromium-browser", "google-chrome"]
  .find(name => name && spawnSync(name, ["--version"]).status === 0)
if (!program) {
  writeFileSync(process.env.SKIP_FILE, "There's no Chromium.")
  process.exit(0)
}

const profile = mkdtempSync(join(tmpdir(), "swans-"))
const flags = ["--headless", "--no-sandbox", "--remote-debugging-pipe", `--user-data-dir=${profile}`]
const chromium = spawn(program, flags, { stdio: ["ignore", "ignore", "ignore", "pipe", "pipe"] })

const awaited = new Map()
let last_id = 0, unread = ""

chromium.stdio[4].setEncoding("utf8").on("data", text => {
  const messages = (unread + text).split("\0")
  unread = messages.pop()
  for (const message of messages.map(it => JSON.parse(it))) awaited.get(message.id)?.(message)
})

async function send(method, params = {}, sessionId) {
  const id = ++last_id
  chromium.stdio[3].write(JSON.stringify({ id, method, params, sessionId }) + "\0")
  const { result, error } = await new Promise(resolve => awaited.set(id, resolve))
  if (error) throw new Error(`${method}: ${error.message}`)
  return result
}

// Waits for `read` to give `wanted`. A page that's still loading may not answer at first.
export async function expect(what, read, wanted) {
  let found
  for (const start = Date.now(); Date.now() - start < 40_000; await sleep(50)) {
    found = await read().catch(error => error.message)
    if (isDeepStrictEqual(found, wanted)) return
  }

  throw new Error(`${what}: found ${JSON.stringify(found)}, and not ${JSON.stringify(wanted)}`)
}

class Tab {
  constructor(session) { this.session = session }

  send(method, params) { return send(method, params, this.session) }

  // Calls a function in the page.
  async run(work, ...values) {
    const expression = `(${work})(...${JSON.stringify(values)})`
    const answer = await this.send("Runtime.evaluate", { expression, returnByValue: true, awaitPromise: true })
    if (answer.exceptionDetails) throw new Error(answer.exceptionDetails.exception.description)
    return answer.result.value
  }

  // Goes to an address, or reloads, and waits for the new document.
  async visit(address) {
    await this.run(() => { window.is_old = true })
    await (address ? this.send("Page.navigate", { url: origin + address }) : this.send("Page.reload"))
    await expect("loaded", () => this.run(() => !window.is_old && document.readyState), "complete")
  }

  reload() { return this.visit() }

  texts(selector) {
    return this.run(it => [...document.querySelectorAll(it)].map(element => element.textContent), selector)
  }

  // Waits for a button to be there, and presses it.
  press(label) {
    const click = label => {
      const button = [...document.querySelectorAll("button")].find(it => (it.ariaLabel ?? it.textContent) === label)
      button?.click()
      return Boolean(button)
    }

    return expect(`a button for ${label}`, () => this.run(click, label), true)
  }

  async press_each(...labels) {
    for (const label of labels) await this.press(label)
  }
}

// Runs each case in a browser of its own, where nothing is saved. It's given a way to open tabs.
export async function run_cases(cases) {
  for (const [title, steps] of cases) {
    const { browserContextId } = await send("Target.createBrowserContext")
    const open_tab = async address => {
      const { targetId } = await send("Target.createTarget", { url: "about:blank", browserContextId })
      const tab = new Tab((await send("Target.attachToTarget", { targetId, flatten: true })).sessionId)
      if (address) await tab.visit(address)
      return tab
    }

    try {
      await steps(open_tab)
      console.log(`passed: ${title}`)
    } catch (error) {
      console.log(`FAILED: ${title}: ${error.message}`)
      process.exitCode = 1
    }

    await send("Target.disposeBrowserContext", { browserContextId })
  }

  send("Browser.close")
  await new Promise(resolve => chromium.on("close", resolve))
  rmSync(profile, { recursive: true, force: true, maxRetries: 5 })
}
