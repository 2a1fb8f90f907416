#!/usr/bin/env node
// Checks in Chromium that making a family answers within five seconds, and that with 50 of them the
// page and the book each open within two. The page tests' clock stands still while it thinks.
import { births_from, close, code, open, report, run } from "./chromium.mjs"

// Long names, rare letters and letters that repeat were the slowest that were found.
const families = process.env.NAMES?.split(",") ?? [
  "Anastasia Henrietta Genevieve Christina",
  "Xavier Jack Bob Kim",
  "Assesses Possesses Senseless Essssness",
]

for (const names of families) {
  await open({})
  const [ms, answer] = await run(async typed => {
    press("Pattern book")
    await until(".book")
    press("Make a family")
    await until(".workshop")
    for (const [at, text] of typed.entries()) type(document.querySelectorAll(".field input")[at], text)

    const start = performance.now()
    press("Make the family")
    await until(".par, #no-family")
    return [performance.now() - start, document.querySelector(".par strong, #no-family").innerText]
  }, ["Bell", ...names.split(" ")])

  report(`${names} (${answer.trim()}): ${Math.round(ms)} ms`, ms <= 5000)
}

// Each has the longest surname and riddle, and a full quilt. The one that's open has a par of 7.
const quilts = {}
for (let number = 10; number < 60; number++) {
  const people = ["Xavier Jack Bob Kim", "butter azure brook clover judge baker"]
  const births = births_from("0 1 carve" + ", 0 1 carve".repeat(7))
  quilts[code("李".repeat(18) + number, ...people, "jukebox", "謎".repeat(100))] = { births }
}

await open({ quilts, last_opened: Object.keys(quilts)[0] })
const [page_ms, count] = await run(() => [performance.now(), document.querySelector(".count").innerText])
report(`The page, with ${count}: ${Math.round(page_ms)} ms`, page_ms <= 2000 && count === "8 of 8 patches sewn · par 7")

const [book_ms, cards] = await run(async () => {
  const start = performance.now()
  press("Pattern book")
  await until(".own")
  await new Promise(drawn => requestAnimationFrame(() => setTimeout(drawn)))
  return [performance.now() - start, document.querySelectorAll(".own").length]
})

report(`The book, with ${cards} made families: ${Math.round(book_ms)} ms`, book_ms <= 2000 && cards === 50)
await close()
