#!/usr/bin/env node
// Steps the built site through every frame of a crowded trek, and judges what's sent to the canvas.
// It knows nothing of the labels' boxes. Words are measured by the browser, in their real font.
// It also reads the scale bar that's painted on the sample.
import assert from "node:assert/strict"
import { withPage } from "./support/chromium.mjs"
import { addHands } from "./support/hands.mjs"

const stops = [
  // These three are fenced in by the trail ahead. One leaves early, and one has no room.
  [32, 32, "The Upper Meadows", 1010, 1],
  [32, 41, "The Lost Meadows", 1020, 1, "low"],
  [32, 50, "The Lower Meadows", 990, 1],
  [32, 72, "", 1100, 2],
  [600, 72, "", 1200, 2],
  [600, 100, "", 1300, 2],
  [32, 100, "", 1400, 3],
  [300, 300, "Gjøa’s (dry) quay", -40, 3],
  [330, 310, "Å", 2345, 4],
  // These letters are wider than their estimate, and would reach the last leg if not narrowed.
  [700, 450, "ÆŒÆŒÆŒÆŒÆŒ", 8848, 4],
  [700, 530, "", 500, 5],
  [860, 530, "", 400, 5],
  [860, 200, "Tarn", 0, 5],
].map(([x, y, name, height, day, priority = "normal"]) => ({ at: { x, y }, place: { name, height, priority }, day }))

// These run in the page.
async function scaleBars(widths) {
  // The scale bar's words are the last that a frame paints.
  let last
  hands.watch("fillText", (pen, text) => (last = text))

  const painted = []
  await hands.click("Trek")
  for (const width of widths) {
    last = null
    await hands.type("Width of the map (km)", width)
    painted.push(await hands.until(() => last))
  }
  return painted
}

async function watchFilm(trek) {
  const { all, until, watch } = hands

  function onStage(pen, x, y) {
    const { a, b, c, d, e, f } = pen.getTransform()
    const scale = pen.canvas.width / 1280
    return { x: (a * x + c * y + e) / scale, y: (b * x + d * y + f) / scale }
  }

  let painted, path
  function noteWords(isOutline, pen, text, x, y, widest = Infinity) {
    if (pen.globalAlpha === 0) return
    const size = pen.measureText(text)
    const squeeze = Math.min(widest / size.width, 1)
    const edge = isOutline ? pen.lineWidth / 2 : 0
    const from = onStage(pen, x - size.actualBoundingBoxLeft * squeeze - edge, y - size.actualBoundingBoxAscent - edge)
    const to = onStage(pen, x + size.actualBoundingBoxRight * squeeze + edge, y + size.actualBoundingBoxDescent + edge)
    painted.words.push({ text, isOutline, from, to, opacity: pen.globalAlpha, line: painted.line })
    painted.line = undefined
  }

  // A frame begins by filling in its background.
  watch("fillRect", (pen, x, y) => x === 0 && y === 0 && (painted = { words: [], circles: [] }))
  watch("fillText", (...values) => noteWords(false, ...values))
  watch("strokeText", (...values) => noteWords(true, ...values))
  watch("beginPath", () => (path = []))
  watch("lineTo", (pen, x, y) => path.push([x, y]))
  watch("stroke", pen => pen.getLineDash().length && (painted.ahead = path.map(at => onStage(pen, ...at))))
  watch("stroke", pen => path.length === 2 && (painted.line = path.map(at => onStage(pen, ...at))))
  watch("arc", (pen, x, y, radius) => painted.circles.push({ at: onStage(pen, x, y), radius }))

  await hands.open(new File([JSON.stringify(trek)], "crowded.json"))
  await until(() => all(".clip").length === 2 * trek.route.stops.length - 1)
  await hands.click("Names")
  await until(() => all(".report li")[0])

  const frames = []
  for (let frame = 0; frame < 1200; frame++) {
    painted = null
    await hands.type("Playhead", frame)
    await until(() => painted && all(".clock")[0].textContent.includes(`frame ${frame + 1} of`))
    frames.push(painted)
  }

  return JSON.stringify({
    frames,
    clips: all(".grip").map(grip => Number(grip.ariaValueNow)),
    report: all(".report li").map(row => ["b", "small"].map(part => row.querySelector(part).textContent)),
  })
}

const heightOf = stop => `${stop.place.height.toLocaleString("en-US")} m`

function distance(words, from, to = from) {
  const apart = axis => Math.max(words.from[axis] - to[axis], from[axis] - words.to[axis], 0)
  return Math.hypot(apart("x"), apart("y"))
}

// A name's outline and letters, and then its height's. The caption's words have no outline.
function labelIn(frame, name) {
  const first = frame.words.findIndex(words => words.isOutline && words.text === name)
  return first < 0 ? [] : frame.words.slice(first, first + 4)
}

// The frames that the Names tab gives, as in "6.53 s to the end".
function listedFrames(when) {
  if (when === "No clear space") return []
  const [from, until] = when.replace("the end", "40").split(" to ").map(time => Math.round(parseFloat(time) * 30))
  return Array.from({ length: until - from }, (_, i) => from + i)
}

function checkName(frames, name, when) {
  const shown = [...frames.keys()].filter(index => labelIn(frames[index], name).length > 0)
  assert.deepEqual(shown, listedFrames(when), `${name} isn't painted just when it's listed`)

  const stop = stops.find(stop => stop.place.name === name)
  const height = heightOf(stop)
  const corners = label => label.map(({ from, to }) => [from, to])
  for (const index of shown) {
    const label = labelIn(frames[index], name)
    const it = `in frame ${index}, ${name}`
    assert.deepEqual(label.map(words => words.text), [name, name, height, height], `${it} has the wrong height`)
    assert.deepEqual(corners(label), corners(labelIn(frames[shown[0]], name)), `${it} has jumped`)
    assert.ok(label.some(words => distance(words, stop.at) < 70), `${it} is far from its stop`)
    const isFading = index < shown[0] + 7 || index > shown.at(-1) - 7
    assert.ok(isFading || label.every(words => words.opacity === 1), `${it} is faint`)
  }
}

function checkClearance(frame, index, names) {
  for (const name of names) {
    const label = labelIn(frame, name)
    const others = frame.words.filter(words => !label.includes(words))
    const it = `in frame ${index}, ${name}`
    for (const words of label) {
      assert.ok(words.from.x >= 0 && words.from.y >= 0 && words.to.x <= 1280 && words.to.y <= 570, `${it} is off the map`)
      assert.ok(frame.ahead.every(at => distance(words, at) > 5), `${it} is on the trail ahead`)
      assert.ok(stops.every(stop => distance(words, stop.at) > 10), `${it} is on a stop`)
      assert.ok(others.every(other => distance(words, other.from, other.to) > 0), `${it} is on other words`)
    }
  }
}

// A name's line is the last that's drawn before its words. Without one, it's nearest its own stop.
function checkOwner(frame, index, name) {
  const label = labelIn(frame, name)
  if (label.length === 0) return
  const own = stops.find(stop => stop.place.name === name)
  const away = at => Math.min(...label.map(words => distance(words, at)))
  const apart = (a, b) => Math.hypot(a.x - b.x, a.y - b.y)
  const [from, to] = label[0].line ?? []
  const hasLine = from && apart(from, own.at) < 12.01 && apart(from, to) >= 14 && away(to) < 10
  const isNearest = stops.every(stop => stop === own || away(own.at) < away(stop.at))
  assert.ok(hasLine || isNearest, `in frame ${index}, ${name} could be another stop's name`)
}

function checkArrivals(frames, clips) {
  let start = 0
  for (const [i, stop] of stops.entries()) {
    const isThere = index => {
      const marker = frames[index].circles.find(circle => circle.radius === 9).at
      return Math.hypot(marker.x - stop.at.x, marker.y - stop.at.y) < 1e-6
    }

    assert.ok(i === 0 || !isThere(start - 1), `the marker is early at stop ${i + 1}`)
    for (let index = start; index < start + clips[2 * i]; index++) {
      assert.ok(isThere(index), `in frame ${index}, the marker isn't at stop ${i + 1}`)
    }

    const caption = frames[start].words.map(words => words.text)
    const [day, title, figures] = caption.slice(caption.indexOf("DAY") + 1)
    assert.deepEqual(
      [day, title, figures.split(" · ")[0]],
      [`${stop.day}`, stop.place.name || `Stop ${i + 1}`, heightOf(stop)],
    )

    // The dotted line is the whole of the trail ahead.
    const isDotted = ({ at }) => frames[start].ahead.some(dot => dot.x === at.x && dot.y === at.y)
    assert.deepEqual(stops.filter(isDotted), stops.slice(i))
    start += clips[2 * i] + clips[2 * i + 1]
  }
}

await withPage(async run => {
  assert.deepEqual(await run(scaleBars, [1, 45, 5000]), ["0.1 km", "5 km", "500 km"])

  const { frames, clips, report } = JSON.parse(await run(watchFilm, { id: "crowded", route: { stops } }))
  const names = stops.map(stop => stop.place.name).filter(Boolean)
  const times = Object.fromEntries(report)
  assert.deepEqual(report.map(([name]) => name).sort(), names.toSorted())

  // The checks below would miss too much if the trek lost its hard cases.
  assert.deepEqual(names.filter(name => times[name] === "No clear space"), ["The Lost Meadows"])
  assert.doesNotMatch(times["The Upper Meadows"], /the end/)
  assert.ok(labelIn(frames[0], "The Upper Meadows")[0].line, "the crowded corner's first name has no line")

  for (const name of names) checkName(frames, name, times[name])
  frames.forEach((frame, index) => checkClearance(frame, index, names))
  for (const name of names) frames.forEach((frame, index) => checkOwner(frame, index, name))
  checkArrivals(frames, clips)
}, addHands)
