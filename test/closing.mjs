#!/usr/bin/env node
// The other scripts' verdicts have to come from the page, and not from how the browser shuts down.
import assert from "node:assert/strict"
import { spawnSync } from "node:child_process"
import { mkdtempSync, readdirSync, rmSync } from "node:fs"
import { tmpdir } from "node:os"
import { join } from "node:path"

const support = name => join(import.meta.dirname, "support", name)

function runScript(helper, isPageRight) {
  const scratch = mkdtempSync(join(tmpdir(), "closing-"))
  const script = `
    const { withPage } = await import(${JSON.stringify(support("chromium.mjs"))})
    await withPage(async () => { if (!${isPageRight}) throw new Error("the page is " + "wrong") })`
  const { status, stderr } = spawnSync(process.execPath, ["--input-type=module", "--eval", script], {
    env: { ...process.env, CHROME_PATH: support("untidy_browser.mjs"), HELPER: helper, TMPDIR: scratch },
    encoding: "utf8",
  })
  return { status, stderr, scratch }
}

// The hidden helpers go first, so that they've finished by the end.
const folders = []
for (const helper of ["hidden", "lingering"]) {
  for (const isPageRight of [true, false]) {
    const { status, stderr, scratch } = runScript(helper, isPageRight)
    assert.equal(status, isPageRight ? 0 : 1, stderr)
    assert.equal(stderr.includes("the page is wrong"), !isPageRight, stderr)
    if (helper === "lingering") assert.deepEqual(readdirSync(scratch), [])
    folders.push(scratch)
  }
}

for (const folder of folders) rmSync(folder, { recursive: true })
