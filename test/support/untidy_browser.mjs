#!/usr/bin/env node
// Stands in for Chromium, whose helpers go on writing to its folder for a moment after it has gone.
// If HELPER is "hidden", the helper lets go of the browser's output, so nobody can wait for it.
import { spawn } from "node:child_process"
import { once } from "node:events"
import { createReadStream, mkdirSync, writeFileSync, writeSync } from "node:fs"
import { join } from "node:path"

const flag = process.argv.find(word => word.startsWith("--user-data-dir="))
const folder = join(flag.split("=")[1], "Default")

if (process.argv.includes("--helper")) {
  let until = Infinity
  for (let count = 0; Date.now() < until; count++) {
    try {
      mkdirSync(folder, { recursive: true })
      writeFileSync(join(folder, `${count % 500}`), "")
    } catch {}
    if (count !== 500) continue
    process.send("busy")
    until = Date.now() + 2000
  }
  process.exit()
}

const helper = spawn(process.execPath, [process.argv[1], flag, "--helper"], {
  stdio: ["ignore", "ignore", process.env.HELPER === "hidden" ? "ignore" : "inherit", "ipc"],
})
await once(helper, "message")

for await (const text of createReadStream("", { fd: 3 })) {
  writeSync(4, JSON.stringify({ id: JSON.parse(text.slice(0, -1)).id, result: {} }) + "\0")
}
