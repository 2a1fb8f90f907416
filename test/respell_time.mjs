#!/usr/bin/env node
// Checks in Chromium that a child who is picked to respell is on the bench within ten seconds. Each
// of its possible words is tried against the later births, and the page tests' clock stands still.
import { close, code, open, run } from "./chromium.mjs"

// These made-up names give the first child thousands of words, and the rest are slow to trace.
const bells = code("Bell", "Aeinrstlo Cdegmpsur Sssssseat Tseseseli", "sunset nest scone slate tassel garnet", "ascent", "")
const positions = [
  "0 1 create" + ", 2 3 assesses".repeat(7),
  "0 1 create" + ", 10 2 assesses".repeat(3) + ", 10 3 tassel".repeat(4),
  "0 1 create, 10 2 seat, 10 4 test, 10 5 tent, 10 6 cone, 10 7 late, 10 8 least, 10 9 rate",
]

for (const steps of positions) {
  const births = steps.split(", ").map(step => step.split(" "))
    .map(([first, second, word]) => ({ first: +first, second: +second, word }))
  await open({ quilts: { [bells]: { births } }, last_opened: bells })

  const [sewn, words, ms] = await run(async () => {
    document.querySelector("#respell").click()
    const start = performance.now()
    document.querySelector("#person-10").dispatchEvent(new MouseEvent("click", { bubbles: true }))
    while (!document.querySelector(".ideas")) await new Promise(requestAnimationFrame)
    const ms = performance.now() - start
    return [document.querySelectorAll(".squares .used").length, document.querySelector(".ideas span").innerText, ms]
  })

  console.log(`${sewn} of ${births.length} patches. ${words} ${Math.round(ms)} ms`)
  if (sewn !== births.length || ms > 10_000) process.exitCode = 1
}

await close()
