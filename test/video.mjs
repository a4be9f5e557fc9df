#!/usr/bin/env node
// Exports the sample trek and one with a rest day from the built site, and has Chromium play them back.
import assert from "node:assert/strict"
import { downloads, withPage } from "./support/chromium.mjs"
import { addHands } from "./support/hands.mjs"

// These run in the page.
function addPlayer() {
  const next = (target, event) => new Promise(resolve => target.addEventListener(event, resolve, { once: true }))

  // Exports the open trek, and gives the means to read a frame's color at a point of the stage.
  window.exportAndPlay = async () => {
    const file = await hands.download("Export video")
    const video = Object.assign(document.createElement("video"), { src: URL.createObjectURL(file) })
    await next(video, "loadeddata")

    const pen = new OffscreenCanvas(1280, 720).getContext("2d")
    async function colorAt(frame, x, y) {
      video.currentTime = (frame + 0.5) / 30
      await next(video, "seeked")
      pen.drawImage(video, 0, 0, 1280, 720)
      return pen.getImageData(x, y, 1, 1).data
    }

    return { seconds: video.duration, size: [video.videoWidth, video.videoHeight], colorAt }
  }
}

async function exportSample() {
  // The first try is canceled partway, and must leave nothing behind in the second.
  const progress = () => hands.all("dialog progress")[0]
  await hands.click("Export video")
  await hands.until(() => progress()?.value >= 30)
  await hands.click("Cancel")
  await hands.until(() => !progress())

  const { seconds, size, colorAt } = await exportAndPlay()
  async function isBlue(frame, x, y) {
    const [red, , blue] = await colorAt(frame, x, y)
    return blue > red + 70
  }

  // Day 3 is blue, and reaches Tengboche, at (566, 424), on frame 270. A ring is drawn on arrival.
  return {
    seconds,
    size,
    ring: [await isBlue(269, 566, 435), await isBlue(270, 566, 435)],
    marker: [await isBlue(230, 566, 424), await isBlue(299, 566, 424), await isBlue(330, 566, 424)],
  }
}

async function exportRestDay() {
  const stops = [[200, "Trailhead", 1], [500, "Lodge", 1], [1100, "Top", 3]]
    .map(([x, name, day]) => ({ at: { x, y: 300 }, place: { name, height: 3000 }, day }))
  const trek = { id: "rest", title: "Rest", route: { stops }, shows_rest_days: true }
  await hands.open(new File([JSON.stringify(trek)], "rest.json"))
  await hands.until(() => hands.all(".days li").length === 3)

  // A frame's caption follows the word "DAY". The preview's canvas is the only one in the page.
  const words = []
  hands.watch("fillText", (pen, text) => pen.canvas.isConnected || words.push(text))
  const { seconds, colorAt } = await exportAndPlay()
  const captions = words.flatMap((word, i) => (word === "DAY" ? [words.slice(i + 1, i + 4).join(", ")] : []))

  const shown = []
  for (const frame of [584, 585, 614, 615]) {
    const [red, green, blue] = await colorAt(frame, 37, 675)
    shown.push([blue > red ? "blue" : green > 110 ? "amber" : "red", captions[frame]])
  }

  return { seconds, shown }
}

await withPage(async run => {
  assert.deepEqual(await run(exportSample), {
    seconds: 40,
    size: [1920, 1080],
    ring: [false, true],
    marker: [false, true, false],
  })
  assert.deepEqual(downloads, ["Everest and the Gokyo Lakes.webm"])

  assert.deepEqual(await run(exportRestDay), {
    seconds: 40,
    shown: [
      ["red", "1, Lodge, 3,000 m · 9.4 km"],
      ["amber", "2, Rest day at Lodge, 3,000 m · 9.4 km"],
      ["amber", "2, Rest day at Lodge, 3,000 m · 9.4 km"],
      ["blue", "3, Lodge to Top, 3,000 m · 9.4 km"],
    ],
  })
}, addHands, addPlayer)
