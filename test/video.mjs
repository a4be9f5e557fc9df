#!/usr/bin/env node
// Exports the sample trek from the built site, and has Chromium play the file back.
import assert from "node:assert/strict"
import { spawn } from "node:child_process"
import { once } from "node:events"
import { existsSync, mkdtempSync, readFileSync, rmSync } from "node:fs"
import { createServer } from "node:http"
import { tmpdir } from "node:os"
import { extname, join } from "node:path"

const types = { ".html": "text/html", ".js": "text/javascript", ".mjs": "text/javascript" }

const server = createServer((request, response) => {
  const path = new URL(request.url, "http://localhost").pathname
  const file = join(process.env.SITE, path === "/" ? "index.html" : path)
  if (!existsSync(file)) return response.writeHead(404).end()
  response.writeHead(200, { "content-type": types[extname(file)] ?? "application/octet-stream" })
  response.end(readFileSync(file))
}).listen(0, "127.0.0.1")
await once(server, "listening")

// Chromium's sandbox can't start for root, as in a container.
const profile = mkdtempSync(join(tmpdir(), "trek-video-"))
const flags = ["--headless", "--remote-debugging-pipe", `--user-data-dir=${profile}`]
if (process.getuid() === 0) flags.push("--no-sandbox")
const chromium = spawn(process.env.CHROME_PATH ?? "chromium", flags, {
  stdio: ["ignore", "ignore", "ignore", "pipe", "pipe"],
  timeout: 300_000,
})

// The DevTools protocol's messages are JSON, with a zero byte after each.
const waiting = []
const downloads = []
let unread = ""
chromium.stdio[4].on("data", text => {
  const messages = (unread + text).split("\0")
  unread = messages.pop()
  for (const message of messages.map(JSON.parse)) {
    waiting[message.id]?.(message)
    if (message.method === "Browser.downloadWillBegin") downloads.push(message.params.suggestedFilename)
  }
})
const exited = once(chromium, "exit")

async function call(method, params, sessionId) {
  const answer = new Promise(resolve => waiting.push(resolve))
  chromium.stdio[3].write(JSON.stringify({ id: waiting.length - 1, method, params, sessionId }) + "\0")
  const { result, error } = await Promise.race([answer, exited.then(() => ({ error: "it exited" }))])
  assert.ok(result && !result.exceptionDetails, JSON.stringify(error ?? result.exceptionDetails))
  return result
}

// This runs in the page.
async function exportAndPlay() {
  const next = (target, event) => new Promise(resolve => target.addEventListener(event, resolve, { once: true }))
  const button = () => document.querySelector("[aria-label='Export video']")
  const progress = () => document.querySelector("dialog progress")
  async function until(condition) {
    while (!condition()) await new Promise(resolve => setTimeout(resolve, 20))
  }

  // The first try is canceled partway, and must leave nothing behind in the second.
  await until(button)
  button().click()
  await until(() => progress()?.value >= 30)
  document.querySelector("dialog button").click()
  await until(() => !progress())

  const addressOf = URL.createObjectURL
  const file = await new Promise(resolve => {
    URL.createObjectURL = blob => (resolve(blob), addressOf(blob))
    button().click()
  })
  const video = Object.assign(document.createElement("video"), { src: addressOf(file) })
  await next(video, "loadeddata")

  const pen = new OffscreenCanvas(1280, 720).getContext("2d")
  async function isBlue(frame, x, y) {
    video.currentTime = (frame + 0.5) / 30
    await next(video, "seeked")
    pen.drawImage(video, 0, 0, 1280, 720)
    const [red, , blue] = pen.getImageData(x, y, 1, 1).data
    return blue > red + 70
  }

  // Day 3 is blue, and reaches Tengboche, at (566, 424), on frame 270. A ring is drawn on arrival.
  return {
    seconds: video.duration,
    size: [video.videoWidth, video.videoHeight],
    ring: [await isBlue(269, 566, 435), await isBlue(270, 566, 435)],
    marker: [await isBlue(230, 566, 424), await isBlue(299, 566, 424), await isBlue(330, 566, 424)],
  }
}

try {
  await call("Browser.setDownloadBehavior", { behavior: "deny", eventsEnabled: true })
  const { targetId } = await call("Target.createTarget", { url: "about:blank" })
  const { sessionId } = await call("Target.attachToTarget", { targetId, flatten: true })

  // The page itself never plays a video, so its content policy doesn't allow that.
  await call("Page.setBypassCSP", { enabled: true }, sessionId)
  await call("Page.navigate", { url: `http://127.0.0.1:${server.address().port}/` }, sessionId)
  const run = { expression: `(${exportAndPlay})()`, awaitPromise: true, returnByValue: true }
  const { result } = await call("Runtime.evaluate", run, sessionId)
  assert.deepEqual(result.value, {
    seconds: 40,
    size: [1920, 1080],
    ring: [false, true],
    marker: [false, true, false],
  })
  assert.deepEqual(downloads, ["Everest and the Gokyo Lakes.webm"])
} finally {
  chromium.kill()
  await exited
  server.close()
  rmSync(profile, { recursive: true, force: true, maxRetries: 10 })
}
