// Serves the built site, and opens it in Chromium for a script.
import assert from "node:assert/strict"
import { spawn } from "node:child_process"
import { once } from "node:events"
import { existsSync, mkdtempSync, readFileSync, rmSync } from "node:fs"
import { createServer } from "node:http"
import { tmpdir } from "node:os"
import { extname, join } from "node:path"

const types = { ".html": "text/html", ".js": "text/javascript", ".mjs": "text/javascript" }

const server = createServer((request, response) => {
  const path = new URL(request.url, "http://localhost").pathname
  const file = join(process.env.SITE, path === "/" ? "index.html" : path)
  if (!existsSync(file)) return response.writeHead(404).end()
  response.writeHead(200, { "content-type": types[extname(file)] ?? "application/octet-stream" })
  response.end(readFileSync(file))
}).listen(0, "127.0.0.1")
await once(server, "listening")

// Chromium's sandbox can't start for root, as in a container.
const profile = mkdtempSync(join(tmpdir(), "trek-"))
const flags = ["--headless", "--remote-debugging-pipe", `--user-data-dir=${profile}`]
if (process.getuid() === 0) flags.push("--no-sandbox")

export const downloads = []

function startChromium() {
  // It leads a group of its own, so that its helpers can be killed along with it.
  const chromium = spawn(process.env.CHROME_PATH ?? "chromium", flags, {
    stdio: ["ignore", "ignore", "pipe", "pipe", "pipe"],
    detached: true,
    timeout: 300_000,
  })

  // Chromium's helpers outlive it, and still write to its folder. They share its error output, which
  // closes once the last of them has gone.
  const helpersGone = once(chromium.stderr.resume(), "close")

  // The DevTools protocol's messages are JSON, with a zero byte after each.
  const waiting = []
  let unread = ""
  chromium.stdio[4].setEncoding("utf8").on("data", text => {
    const messages = (unread + text).split("\0")
    unread = messages.pop()
    for (const message of messages.map(JSON.parse)) {
      waiting[message.id]?.(message)
      if (message.method === "Browser.downloadWillBegin") downloads.push(message.params.suggestedFilename)
    }
  })
  const exited = once(chromium, "exit")

  async function call(method, params, sessionId) {
    const answer = new Promise(resolve => waiting.push(resolve))
    chromium.stdio[3].write(JSON.stringify({ id: waiting.length - 1, method, params, sessionId }) + "\0")
    const { result, error } = await Promise.race([answer, exited.then(() => ({ error: "it exited" }))])
    assert.ok(result && !result.exceptionDetails, JSON.stringify(error ?? result.exceptionDetails))
    return result
  }

  return { chromium, call, gone: Promise.all([exited, helpersGone]) }
}

async function openPage({ call }, prelude, query = "") {
  await call("Browser.setDownloadBehavior", { behavior: "deny", eventsEnabled: true })
  const { targetId } = await call("Target.createTarget", { url: "about:blank" })
  const { sessionId } = await call("Target.attachToTarget", { targetId, flatten: true })

  // The page itself never plays a video, so its content policy doesn't allow that.
  await call("Page.setBypassCSP", { enabled: true }, sessionId)
  await call("Page.enable", {}, sessionId)
  await call("Page.addScriptToEvaluateOnNewDocument", { source: prelude }, sessionId)
  await call("Page.navigate", { url: `http://127.0.0.1:${server.address().port}/${query}` }, sessionId)
  return sessionId
}

// Gives `steps` a function that runs another in the page, and one that kills the browser and opens
// the page again. Each time, the `preludes` run in the page before its own code does.
export async function withPage(steps, ...preludes) {
  const prelude = preludes.map(code => `(${code})();`).join("")
  let browser = startChromium(), session

  async function run(code, argument) {
    const expression = `(${code})(${JSON.stringify(argument)})`
    const request = { expression, awaitPromise: true, returnByValue: true }
    return (await browser.call("Runtime.evaluate", request, session)).result.value
  }

  async function killAndRestart({ query, isNewBrowser = false } = {}) {
    process.kill(-browser.chromium.pid, "SIGKILL")
    await browser.gone
    if (isNewBrowser) rmSync(profile, { recursive: true })
    browser = startChromium()
    session = await openPage(browser, prelude, query)
  }

  try {
    session = await openPage(browser, prelude)
    await steps(run, killAndRestart)
  } finally {
    browser.chromium.kill()
    await browser.gone
    server.close()
    removeProfile()
  }
}

// A folder that's left behind says nothing about the page, so it doesn't fail the script.
function removeProfile() {
  try {
    rmSync(profile, { recursive: true, force: true })
  } catch (error) {
    console.warn(`${profile} is left behind: ${error.message}`)
  }
}
