#!/usr/bin/env node
// Opens GPX files that are chosen together, and the largest ones, which have to be quick.
import assert from "node:assert/strict"
import { withPage } from "./support/chromium.mjs"
import { addGpx } from "./support/gpx.mjs"
import { addHands } from "./support/hands.mjs"

// These run in the page.
function addSteps() {
  async function seconds(work) {
    const start = performance.now()
    await work()
    await hands.painted()
    return (performance.now() - start) / 1000
  }

  async function trek() {
    await hands.control("Name of stop 1")
    const stops = hands.all(".stop-table tr:has(input)").map(row => [...row.querySelectorAll("input")].map(it => it.value).join(" "))
    await hands.click("Trek")
    const totals = hands.all(".settings label small")[0].textContent
    await hands.click("Stops")
    return { title: hands.title(), stops, totals, clips: hands.all(".clip").length, bends: hands.all(".handles .bend").length }
  }

  async function open(...files) {
    await hands.control("Open a file")
    const before = [hands.title(), hands.all(".toast").length].join()
    return seconds(async () => {
      await hands.open(...files)
      await hands.until(() => [hands.title(), hands.all(".toast").length].join() !== before)
    })
  }

  async function openAndEdit(file) {
    const [opening, opened] = [await open(file), await trek()]
    const renaming = await seconds(() => hands.type("Name of stop 1", "Renamed"))
    const raising = await seconds(() => hands.type("Height of stop 1", "777"))
    return { opening, editing: Math.max(renaming, raising), ...opened }
  }

  async function addRestDays() {
    await hands.type("Day of stop 2", "319")
    await hands.click("Trek")
    const editing = await seconds(() => hands.all(".settings [type=checkbox]")[0].click())
    await hands.click("Stops")
    return { editing, days: hands.all(".days li").length }
  }

  window.steps = { trek, open, openAndEdit, addRestDays }
}

async function thereAndBack() {
  const out = gpx.file("b.gpx", gpx.timed(gpx.ridge(), "2026-05-01T03:00Z", 60), [["High La", 28.05, 84.001]])
  await steps.open(gpx.file("a.gpx", gpx.timed(gpx.ridge(84.0001).reverse(), "2026-05-02T03:00Z", 60)), out)
  return steps.trek()
}

async function withBadFiles() {
  const ridge = gpx.file("Ridge.gpx", gpx.ridge())
  await steps.open(ridge, new File([ridge.slice(0, ridge.size / 2)], "Cut.gpx"))
  await steps.open(gpx.file("North.gpx", [...gpx.ridge(), [95, 84]]), ridge)
  await steps.open(ridge, gpx.file("Huts.gpx", [], [["Lodge", 28.1, 84]]))
  return [hands.all(".toast").map(toast => toast.textContent).sort(), await hands.titles(), await steps.trek()]
}

async function withRestDay() {
  const day = (date, points) => gpx.file(`${date} May.gpx`, gpx.timed(points, `2026-05-0${date}T03:00Z`, 60))
  const rest = day(2, [0, 45, 90, 45, 0].map(east => gpx.at(east, 5559.754, 2000)))
  await steps.open(rest, day(3, gpx.ridge().slice(50)), day(1, gpx.ridge().slice(0, 51)))
  const { stops } = await steps.trek()

  await hands.click("Trek")
  const box = hands.all(".settings [type=checkbox]")[0]
  const wasTicked = box.checked
  box.click()
  await hands.type("Playhead", 585)
  await hands.click("Stops")
  const picture = hands.all("#preview")[0].ariaLabel

  await steps.open(rest)
  return { stops, wasTicked, picture, refusal: hands.all(".toast").map(it => it.textContent).join() }
}

async function withCopy() {
  const slope = gpx.many(101, i => [28 + i / 1000, 84, 1000 + 10 * i])
  const [first, lodge] = [gpx.timed(slope.slice(0, 51), "2026-05-01T03:00Z", 60), ["Lodge", 28.05, 84]]
  await steps.open(
    gpx.file("1 (1).gpx", first, [lodge, ["Spring", 28.02, 84]]),
    gpx.file("2.gpx", gpx.timed(slope.slice(50), "2026-05-02T03:00Z", 60)),
    gpx.file("1.gpx", first, [lodge]),
  )
  const { title, stops, totals } = await steps.trek()
  return { title, stops, totals, report: hands.all(".gpx-report p").map(line => line.textContent) }
}

async function withEveryNotice() {
  const ridge = name => gpx.file(name, [[28, 84], [28.1, 84]], [["Far Peak", 28.05, 84.01]])
  await steps.open(ridge("Ridge.gpx"), ridge("Ridge (1).gpx"))
  const { title, totals } = await steps.trek()
  return { title, totals, report: hands.all(".gpx-report p").map(line => line.textContent) }
}

async function withSavedTrek() {
  const ridge = gpx.file("Ridge.GPX.xml", [[28, 84], [28.1, 84]])
  const alps = new File([JSON.stringify({ id: "alps", title: "Alps" })], "Alps.trek.json")
  await hands.open(ridge, alps)
  await hands.until(() => hands.title() === "Ridge")
  const first = [await hands.titles(), hands.title()]

  await hands.open(new File([ridge.slice(0, ridge.size / 2)], "Cut.gpx"), alps)
  const refusal = (await hands.until(() => hands.all(".toast")[0])).textContent
  return { first, second: [await hands.titles(), hands.title()], refusal }
}

function leftOn(meters) {
  return steps.openAndEdit(gpx.file(`Within ${meters} m.gpx`, [
    ...gpx.timed(gpx.ridge().slice(0, 51), "2026-05-01T03:00Z", 60),
    ...gpx.timed(gpx.scattered(150_000, meters, 5559.754), "2026-05-01T03:50:01Z", 1),
    ...gpx.timed(gpx.ridge().slice(51), "2026-05-02T23:30Z", 60),
  ]))
}

// Every point is kept, and most are the top of a bump or the bottom of a dip.
function wandering(turn) {
  let [east, north, heading] = [0, 0, 0]
  const points = gpx.many(200_000, i => {
    heading += (gpx.random() - 0.5) * turn
    const height = 3000 + 1500 * Math.sin(i / 3000) + gpx.random() * 40
    return gpx.at((east += 25 * Math.cos(heading)), (north += 25 * Math.sin(heading)), height)
  })

  const waypoints = gpx.many(2000, i => [`Hut ${i}`, ...points[i * 97]])
  return steps.openAndEdit(gpx.file(`Turning by ${turn}.gpx`, gpx.timed(points, "2026-05-01T03:00Z", 20), waypoints))
}

// This once ran the search for corners out of stack.
const sawtooth = () => steps.openAndEdit(gpx.file("Saw.gpx", gpx.many(5000, i => gpx.at(i * 20, (i % 2) * 900))))

function assertQuick({ title, opening, editing }) {
  assert.ok(opening < 10 && editing < 1, `${title} took ${opening} s to open, and ${editing} s to edit`)
}

await withPage(async (run, killAndRestart) => {
  const joined = await run(thereAndBack)
  assert.deepEqual(joined, {
    title: "b",
    stops: ["Trailhead 1000 1", "High La 2000 1", "Camp 1 1500 1", "Trailhead 1000 2"],
    totals: "2 days · 22.2 km · 1,500 m of climbing",
    clips: 7,
    bends: 0,
  })

  const [reasons, titles, stillOpen] = await run(withBadFiles)
  assert.match(reasons.join(), /Cut.gpx is broken.*Huts.gpx has no track.*North.gpx has an impossible position/)
  assert.deepEqual([titles, stillOpen], [["Everest and the Gokyo Lakes", "b"], joined])

  const { refusal, ...rested } = await run(withRestDay)
  assert.match(refusal, /2 May.gpx never gets 200 m from its start/)
  assert.deepEqual(rested, {
    stops: ["Trailhead 1000 1", "Camp 1 2000 1", "Camp 2 1500 3"],
    wasTicked: false,
    picture: "Day 2 · Rest day at Camp 1 · 2,000 m · 5.6 km",
  })

  assert.deepEqual(await run(withCopy), {
    title: "1",
    stops: ["Trailhead 1000 1", "Spring 1200 1", "Lodge 1500 1", "Camp 1 2000 2"],
    totals: "2 days · 11.1 km · 1,000 m of climbing",
    report: ["1 (1).gpx is a copy of 1.gpx, so their track was counted once."],
  })

  assert.deepEqual(await run(withEveryNotice), {
    title: "Ridge",
    totals: "1 day · 11.1 km · 0 m of climbing",
    report: [
      "The file had no heights, so its track is at 2,000 m.",
      "Ridge (1).gpx is a copy of Ridge.gpx, so their track was counted once.",
      "Left out, over 200 m from the track: Far Peak",
    ],
  })

  for (const meters of [8, 80]) {
    const trek = await run(leftOn, meters)
    assertQuick(trek)
    assert.deepEqual([trek.stops, trek.bends], [["Trailhead 1000 1", "Camp 1 2000 1", "Camp 2 1500 3"], 0])
    assert.match(trek.totals, meters === 8 ? /^3 days · 11.1 km · 1,000 m/ : /^3 days · \d{5}\.\d km · 1,000 m/)
  }

  assertQuick(await run(sawtooth))
  for (const turn of [0.4, 6]) {
    const trek = await run(wandering, turn)
    assertQuick(trek)
    assert.equal(trek.clips, 199)
  }

  // The largest trek has 47 days, and stays quick when rest days make that a year.
  const resting = await run(() => steps.addRestDays())
  assert.ok(resting.days === 365 && resting.editing < 1, JSON.stringify(resting))

  // The largest trek is on disk as soon as any other.
  const before = await run(async () => (await hands.sleep(2000), steps.trek()))
  await killAndRestart()
  await run(title => hands.click("Treks", title), before.title)
  assert.deepEqual(await run(() => steps.trek()), before)

  // A saved trek opens before the GPX files that it's chosen with, and whether or not they do.
  await killAndRestart({ isNewBrowser: true })
  const { refusal: broken, ...mixed } = await run(withSavedTrek)
  assert.match(broken, /^Cut.gpx is broken/)
  assert.deepEqual(mixed, {
    first: [["Everest and the Gokyo Lakes", "Alps", "Ridge"], "Ridge"],
    second: [["Everest and the Gokyo Lakes", "Alps", "Ridge", "Alps"], "Alps"],
  })
}, addHands, addGpx, addSteps)
