#!/usr/bin/env node
// Makes each kind of change, and kills the browser two seconds later. The page has to come back
// with the treks that it showed before.
import assert from "node:assert/strict"
import { withPage } from "./support/chromium.mjs"
import { addHands } from "./support/hands.mjs"

// These run in the page, which opens on the first trek each time.
const changes = {
  "making a trek": () => hands.click("Treks", "Make a copy", "New trek"),
  "editing and undoing": async () => {
    await hands.type("Name of stop 1", "Airstrip")
    await hands.type("Height of stop 2", "1234")
    await hands.type("Name of stop 3", "A mistake")
    await hands.click("Undo")
  },
  "deleting a trek": () => hands.click("Treks", "Delete this trek", "Delete"),
}

async function everything() {
  const titles = await hands.titles()
  await hands.click("Treks", titles[0])
  return { titles, fields: hands.all("#stop-table input").map(field => field.value) }
}

await withPage(async (run, killAndRestart) => {
  for (const [name, change] of Object.entries(changes)) {
    const before = await run(everything)
    await run(change)
    const [shown] = await Promise.all([run(everything), run(() => hands.sleep(2000))])
    assert.notDeepEqual(shown, before, `${name} changed nothing`)
    await killAndRestart()
    assert.deepEqual(await run(everything), shown, `${name} was lost`)
  }
}, addHands)
