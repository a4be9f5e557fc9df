#!/usr/bin/env node
// Exports the sample trek from the built site, and has Chromium play the file back.
import assert from "node:assert/strict"
import { downloads, withPage } from "./support/chromium.mjs"

// This runs in the page.
async function exportAndPlay() {
  const next = (target, event) => new Promise(resolve => target.addEventListener(event, resolve, { once: true }))
  const button = () => document.querySelector("[aria-label='Export video']")
  const progress = () => document.querySelector("dialog progress")
  async function until(condition) {
    while (!condition()) await new Promise(resolve => setTimeout(resolve, 20))
  }

  // The first try is canceled partway, and must leave nothing behind in the second.
  await until(button)
  button().click()
  await until(() => progress()?.value >= 30)
  document.querySelector("dialog button").click()
  await until(() => !progress())

  const addressOf = URL.createObjectURL
  const file = await new Promise(resolve => {
    URL.createObjectURL = blob => (resolve(blob), addressOf(blob))
    button().click()
  })
  const video = Object.assign(document.createElement("video"), { src: addressOf(file) })
  await next(video, "loadeddata")

  const pen = new OffscreenCanvas(1280, 720).getContext("2d")
  async function isBlue(frame, x, y) {
    video.currentTime = (frame + 0.5) / 30
    await next(video, "seeked")
    pen.drawImage(video, 0, 0, 1280, 720)
    const [red, , blue] = pen.getImageData(x, y, 1, 1).data
    return blue > red + 70
  }

  // Day 3 is blue, and reaches Tengboche, at (566, 424), on frame 270. A ring is drawn on arrival.
  return {
    seconds: video.duration,
    size: [video.videoWidth, video.videoHeight],
    ring: [await isBlue(269, 566, 435), await isBlue(270, 566, 435)],
    marker: [await isBlue(230, 566, 424), await isBlue(299, 566, 424), await isBlue(330, 566, 424)],
  }
}

await withPage(async run => {
  assert.deepEqual(await run(exportAndPlay), {
    seconds: 40,
    size: [1920, 1080],
    ring: [false, true],
    marker: [false, true, false],
  })
  assert.deepEqual(downloads, ["Everest and the Gokyo Lakes.webm"])
})
