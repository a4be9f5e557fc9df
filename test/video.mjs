#!/usr/bin/env node
// Exports the sample trek and one with a rest day from the built site, and has Chromium play them back.
import assert from "node:assert/strict"
import { downloads, withPage } from "./support/chromium.mjs"
import { addHands } from "./support/hands.mjs"

// These run in the page.
async function exportAndPlay() {
  const next = (target, event) => new Promise(resolve => target.addEventListener(event, resolve, { once: true }))
  const button = () => document.querySelector("[aria-label='Export video']")
  const progress = () => document.querySelector("dialog progress")
  async function until(condition) {
    while (!condition()) await new Promise(resolve => setTimeout(resolve, 20))
  }

  // The first try is canceled partway, and must leave nothing behind in the second.
  await until(button)
  button().click()
  await until(() => progress()?.value >= 30)
  document.querySelector("dialog button").click()
  await until(() => !progress())

  const addressOf = URL.createObjectURL
  const file = await new Promise(resolve => {
    URL.createObjectURL = blob => (resolve(blob), addressOf(blob))
    button().click()
  })
  const video = Object.assign(document.createElement("video"), { src: addressOf(file) })
  await next(video, "loadeddata")

  const pen = new OffscreenCanvas(1280, 720).getContext("2d")
  async function isBlue(frame, x, y) {
    video.currentTime = (frame + 0.5) / 30
    await next(video, "seeked")
    pen.drawImage(video, 0, 0, 1280, 720)
    const [red, , blue] = pen.getImageData(x, y, 1, 1).data
    return blue > red + 70
  }

  // Day 3 is blue, and reaches Tengboche, at (566, 424), on frame 270. A ring is drawn on arrival.
  return {
    seconds: video.duration,
    size: [video.videoWidth, video.videoHeight],
    ring: [await isBlue(269, 566, 435), await isBlue(270, 566, 435)],
    marker: [await isBlue(230, 566, 424), await isBlue(299, 566, 424), await isBlue(330, 566, 424)],
  }
}

async function exportRestDay() {
  const next = (target, event) => new Promise(resolve => target.addEventListener(event, resolve, { once: true }))
  const stops = [[200, "Trailhead", 1], [500, "Lodge", 1], [1100, "Top", 3]]
    .map(([x, name, day]) => ({ at: { x, y: 300 }, place: { name, height: 3000 }, day }))
  const trek = { id: "rest", title: "Rest", route: { stops }, shows_rest_days: true }
  await hands.choose("header input[type=file]", new File([JSON.stringify(trek)], "rest.json"))
  await hands.until(() => hands.all(".days li").length === 3)

  // A frame's caption follows the word "DAY". The preview's canvas is the only one in the page.
  const words = [], { fillText } = CanvasRenderingContext2D.prototype
  CanvasRenderingContext2D.prototype.fillText = function (text, ...place) {
    if (!this.canvas.isConnected) words.push(text)
    fillText.call(this, text, ...place)
  }

  const addressOf = URL.createObjectURL
  const file = await new Promise(resolve => {
    URL.createObjectURL = blob => (resolve(blob), addressOf(blob))
    hands.click("Export video")
  })
  const captions = words.flatMap((word, i) => (word === "DAY" ? [words.slice(i + 1, i + 4).join(", ")] : []))
  const video = Object.assign(document.createElement("video"), { src: addressOf(file) })
  await next(video, "loadeddata")

  const pen = new OffscreenCanvas(1280, 720).getContext("2d"), shown = []
  for (const frame of [584, 585, 614, 615]) {
    video.currentTime = (frame + 0.5) / 30
    await next(video, "seeked")
    pen.drawImage(video, 0, 0, 1280, 720)
    const [red, green, blue] = pen.getImageData(37, 675, 1, 1).data
    shown.push([blue > red ? "blue" : green > 110 ? "amber" : "red", captions[frame]])
  }

  return { seconds: video.duration, shown }
}

await withPage(async run => {
  assert.deepEqual(await run(exportAndPlay), {
    seconds: 40,
    size: [1920, 1080],
    ring: [false, true],
    marker: [false, true, false],
  })
  assert.deepEqual(downloads, ["Everest and the Gokyo Lakes.webm"])

  assert.deepEqual(await run(exportRestDay), {
    seconds: 40,
    shown: [
      ["red", "1, Lodge, 3,000 m · 9.4 km"],
      ["amber", "2, Rest day at Lodge, 3,000 m · 9.4 km"],
      ["amber", "2, Rest day at Lodge, 3,000 m · 9.4 km"],
      ["blue", "3, Lodge to Top, 3,000 m · 9.4 km"],
    ],
  })
}, addHands)
