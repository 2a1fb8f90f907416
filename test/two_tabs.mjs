#!/usr/bin/env node
// Checks in Chromium that a busy tab erases nothing that another saves meanwhile. The page tests
// only imitate how a tab's copy of storage falls behind.
import { setTimeout as sleep } from "node:timers/promises"
import { close, code, new_tab, open, run, visit } from "./chromium.mjs"

function report(what, found, wanted) {
  const is_right = JSON.stringify(found) === JSON.stringify(wanted)
  console.log(`${what}: ${is_right ? "kept" : JSON.stringify(found)}`)
  if (!is_right) process.exitCode = 1
}

// These run in the page.
const press = words => `[...document.querySelectorAll("button")].find(it => it.innerText.trim() === "${words}").click()`
const ribbon = () => document.querySelector(".prize")?.ariaLabel
const family = () => [document.title.split(" ")[1], /no longer|damaged/.test(document.body.innerText)]

const births = [{ first: 0, second: 1, word: "chair" }, { first: 2, second: 3, word: "money" }]
for (const is_closed of [false, true]) {
  await open({ quilts: { Alder: { births } }, last_opened: "Yarrow" })
  const other = await new_tab()
  await other.visit("?family=alder")
  await other.run(async () => {
    for (const id of [10, 11]) {
      document.querySelector(`#person-${id}`).dispatchEvent(new MouseEvent("click", { bubbles: true }))
    }

    while (!document.querySelector("#word")) await new Promise(requestAnimationFrame)
    document.querySelector("#word").value = "chimney"
    document.querySelector("#word").dispatchEvent(new Event("input", { bubbles: true }))
  })

  // The loop stands in for a slower hint, so that the two are sure to overlap.
  const hinted = run(`() => { for (const end = Date.now() + 1000; Date.now() < end;); ${press("Hint")} }`)
  await sleep(50)
  await other.run(`() => ${press("Sew the patch")}`)
  if (is_closed) await other.close()
  await hinted
  await sleep(200)
  if (!is_closed) {
    report("Alder, in its own tab", await other.run(ribbon), "A blue ribbon")
    await other.close()
  }

  await visit("?family=alder")
  report(`Alder, with its tab ${is_closed ? "closed" : "open"}`, await run(ribbon), "A blue ribbon")
}

const links = [
  code("Bell", "Rose Walter Edith Frank", "button baker arrow linen saddle moss", "software", ""),
  code("Cole", "Jim Philip Daniel Raj", "grove story garden paddle radio clover", "jeopardy", ""),
]

for (const apart of [0, 50, 100]) {
  await open({})
  const tabs = [await new_tab(), await new_tab()]
  await Promise.all(tabs.map((tab, at) => sleep(at * apart).then(() => tab.visit(`?made=${links[at]}`))))
  await sleep(300)
  const shown = []
  for (const tab of tabs) {
    shown.push(await tab.run(family))
    await tab.visit(await tab.run(() => location.search))
    shown.push(await tab.run(family))
    await tab.close()
  }

  report(`Two links, ${apart} ms apart`, shown, ["Bell", "Bell", "Cole", "Cole"].map(it => [it, false]))
}

await close()
