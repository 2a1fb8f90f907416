#!/usr/bin/env node
// Checks in Chromium that making a family answers within five seconds, and that with 50 of them the
// page and the book each open within two. The page tests' clock stands still while it thinks.
import { close, code, open, run } from "./chromium.mjs"

function report(what, ms, limit, is_right = true) {
  console.log(`${what}: ${Math.round(ms)} ms${is_right ? "" : ", with the wrong result"}`)
  if (ms > limit || !is_right) process.exitCode = 1
}

// These run in the page.
const helpers = `
  const press = words => [...document.querySelectorAll("button")]
    .find(it => (it.ariaLabel ?? it.innerText).trim() === words).click()
  const until = async selector => {
    while (!document.querySelector(selector)) await new Promise(requestAnimationFrame)
  }`

// Long names, rare letters and letters that repeat were the slowest that were found.
const families = process.env.NAMES?.split(",") ?? [
  "Anastasia Henrietta Genevieve Christina",
  "Xavier Jack Bob Kim",
  "Assesses Possesses Senseless Essssness",
]

for (const names of families) {
  await open({})
  const [ms, answer] = await run(`async () => {
    ${helpers}
    press("Pattern book")
    await until(".book")
    press("Make a family")
    await until(".workshop")
    for (const [at, typed] of "Bell ${names}".split(" ").entries()) {
      const field = document.querySelectorAll(".field input")[at]
      field.value = typed
      field.dispatchEvent(new Event("input", { bubbles: true }))
    }

    const start = performance.now()
    press("Make the family")
    await until(".par, #no-family")
    return [performance.now() - start, document.querySelector(".par strong, #no-family").innerText]
  }`)

  report(`${names} (${answer.trim()})`, ms, 5000)
}

// Each has the longest surname and riddle, and a full quilt. The one that's open has a par of 7.
const quilts = {}
for (let number = 10; number < 60; number++) {
  const people = ["Xavier Jack Bob Kim", "butter azure brook clover judge baker"]
  const births = Array(8).fill({ first: 0, second: 1, word: "carve" })
  quilts[code("李".repeat(18) + number, ...people, "jukebox", "謎".repeat(100))] = { births }
}

await open({ quilts, last_opened: Object.keys(quilts)[0] })
const [page_ms, count] = await run(() => [performance.now(), document.querySelector(".count").innerText])
report(`The page, with ${count}`, page_ms, 2000, count === "8 of 8 patches sewn · par 7")

const [book_ms, cards] = await run(`async () => {
  ${helpers}
  const start = performance.now()
  press("Pattern book")
  await until(".own")
  await new Promise(drawn => requestAnimationFrame(() => setTimeout(drawn)))
  return [performance.now() - start, document.querySelectorAll(".own").length]
}`)

report(`The book, with ${cards} made families`, book_ms, 2000, cards === 50)
await close()
