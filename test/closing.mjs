#!/usr/bin/env node
// The other scripts' verdicts have to come from the page, and not from how the browser shuts down.
import assert from "node:assert/strict"
import { spawnSync } from "node:child_process"
import { mkdtempSync, readdirSync, rmSync } from "node:fs"
import { tmpdir } from "node:os"
import { join } from "node:path"

const support = name => join(import.meta.dirname, "support", name)

function runScript(steps) {
  const scratch = mkdtempSync(join(tmpdir(), "closing-"))
  const script = `
    const { withPage } = await import(${JSON.stringify(support("chromium.mjs"))})
    await withPage(async () => { ${steps} })`
  const { status, stderr } = spawnSync(process.execPath, ["--input-type=module", "--eval", script], {
    env: { ...process.env, CHROME_PATH: support("untidy_browser.mjs"), TMPDIR: scratch },
    encoding: "utf8",
  })
  return { status, stderr, scratch }
}

const { status, stderr, scratch } = runScript("")
assert.equal(status, 0, stderr)
assert.deepEqual(readdirSync(scratch), [])
rmSync(scratch, { recursive: true })
