#!/usr/bin/env node
// Checks in Chromium that a child who is picked to respell is on the bench within ten seconds. Each
// of its possible words is tried against the later births, and the page tests' clock stands still.
import { births_from, close, code, open, report, run } from "./chromium.mjs"

// These made-up names give the first child thousands of words, and the rest are slow to trace.
const bells = code("Bell", "Aeinrstlo Cdegmpsur Sssssseat Tseseseli", "sunset nest scone slate tassel garnet", "ascent", "")
const positions = [
  "0 1 create" + ", 2 3 assesses".repeat(7),
  "0 1 create" + ", 10 2 assesses".repeat(3) + ", 10 3 tassel".repeat(4),
  "0 1 create, 10 2 seat, 10 4 test, 10 5 tent, 10 6 cone, 10 7 late, 10 8 least, 10 9 rate",
]

for (const steps of positions) {
  const births = births_from(steps)
  await open({ quilts: { [bells]: { births } }, last_opened: bells })

  const [sewn, words, ms] = await run(async () => {
    press("Respell")
    const start = performance.now()
    pick(10)
    const count = await until(".ideas span")
    const ms = performance.now() - start
    return [document.querySelectorAll(".squares .used").length, count.innerText, ms]
  })

  report(`${sewn} of ${births.length} patches. ${words} ${Math.round(ms)} ms`, sewn === births.length && ms <= 10_000)
}

await close()
