#!/usr/bin/env node
// Renames a stop once a second, and kills the browser two seconds after the last time.
import assert from "node:assert/strict"
import { withPage } from "./support/chromium.mjs"
import { addHands } from "./support/hands.mjs"

await withPage(async (run, killAndRestart) => {
  await run(async () => {
    for (let count = 1; count <= 40; count++) {
      await hands.type("Name of stop 1", `Edit ${count}`)
      await hands.sleep(count < 40 ? 1000 : 2000)
    }
  })

  await killAndRestart()
  assert.equal(await run(async () => (await hands.control("Name of stop 1")).value), "Edit 40")
}, addHands)
