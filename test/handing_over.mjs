#!/usr/bin/env node
// Saves a trek as a file, and opens that in a new browser, where the film has to be the same in
// every pixel. The map is noise, which makes the largest file and shows any loss of quality.
import assert from "node:assert/strict"
import { withPage } from "./support/chromium.mjs"
import { addHands } from "./support/hands.mjs"

// These run in the page.
async function drawOnNoise() {
  const pen = new OffscreenCanvas(1920, 1200).getContext("2d")
  const noise = pen.createImageData(1920, 1200)
  noise.data.forEach((_, i) => (noise.data[i] = i % 4 === 3 ? 255 : Math.random() * 256))
  pen.putImageData(noise, 0, 0)
  await hands.type("Name of stop 1", "Gjøa’s “quay”")
  await hands.click("Trek")
  await hands.choose(".settings input[type=file]", new File([await pen.canvas.convertToBlob()], "noise.png"))
  await hands.until(() => hands.all("dialog img")[0]?.naturalWidth)
  await hands.click("Use this map")
  await hands.control("Remove it")
}

const save = async () => (await hands.download("Treks", "Save as a file")).text()
const open = text => hands.open(new File([text], "trek.json"))

// A digest of the last frame, and of the first frame of each clip, once the map is noise.
async function film() {
  const canvas = await hands.until(() => hands.all("#preview")[0])
  await hands.until(() => {
    const row = canvas.getContext("2d").getImageData(0, 5, 200, 1).data
    return row.filter((value, i) => Math.abs(value - row[i + 4]) > 60).length > 50
  })

  const digests = []
  for (const clip of [null, ...hands.all(".clip button")]) {
    clip?.click()
    await hands.painted()
    const pixels = canvas.getContext("2d").getImageData(0, 0, canvas.width, canvas.height).data
    digests.push(new Uint32Array(await crypto.subtle.digest("SHA-1", pixels))[0])
  }
  return digests
}

await withPage(async (run, killAndRestart) => {
  await run(drawOnNoise)
  const [before, file] = [await run(film), await run(save)]
  assert.ok(new Set(before).size > 20, "the frames that are compared differ from each other")

  await killAndRestart({ isNewBrowser: true })
  await run(open, file)
  assert.deepEqual(await run(film), before)
}, addHands)
