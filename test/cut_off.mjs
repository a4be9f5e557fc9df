#!/usr/bin/env node
// Opens the page once while the browser refuses to read its treks. That mustn't harm them.
import assert from "node:assert/strict"
import { withPage } from "./support/chromium.mjs"
import { addHands } from "./support/hands.mjs"

// The refusal is over by the time that there's something to save.
function refuseIfAsked() {
  if (!location.search.includes("refuse")) return
  const open = indexedDB.open
  indexedDB.open = () => { throw new DOMException("Refused", "UnknownError") }
  window.relent = () => (indexedDB.open = open)
}

const firstName = async () => (await hands.control("Name of stop 1")).value

async function rename(name) {
  await hands.type("Name of stop 1", name)
  await hands.sleep(2000)
}

await withPage(async (run, killAndRestart) => {
  await run(rename, "Kept")
  await killAndRestart({ query: "?refuse" })
  assert.match(await run(() => hands.until(() => hands.all("main > .alert")[0]?.innerText)), /aren’t being kept/)
  await run(() => void relent())
  await run(rename, "Not kept")
  assert.equal(await run(firstName), "Not kept")
  await killAndRestart()
  assert.equal(await run(firstName), "Kept")
}, addHands, refuseIfAsked)
