#!/usr/bin/env node
// Checks in Chromium that a busy tab erases nothing that another saves meanwhile. The page tests
// only imitate how a tab's copy of storage falls behind.
import { setTimeout as sleep } from "node:timers/promises"
import { isDeepStrictEqual } from "node:util"
import { births_from, close, code, new_tab, open, report, run, visit } from "./chromium.mjs"

// These run in the page.
const ribbon = () => document.querySelector(".prize")?.ariaLabel
const family = () => [document.title.split(" ")[1], /no longer|damaged/.test(document.body.innerText)]

const births = births_from("0 1 chair, 2 3 money")
for (const is_closed of [false, true]) {
  await open({ quilts: { Alder: { births } }, last_opened: "Yarrow" })
  const other = await new_tab()
  await other.visit("?family=alder")
  await other.run(async () => {
    for (const id of [10, 11]) pick(id)
    type(await until("#word"), "chimney")
  })

  // The loop stands in for a slower hint, so that the two are sure to overlap.
  const hinted = run(() => {
    for (const end = Date.now() + 1000; Date.now() < end;);
    press("Hint")
  })

  await sleep(50)
  await other.run(() => press("Sew the patch"))
  if (is_closed) await other.close()
  await hinted
  await sleep(200)
  if (!is_closed) {
    const kept = await other.run(ribbon)
    report(`Alder, in its own tab: ${kept}`, kept === "A blue ribbon")
    await other.close()
  }

  await visit("?family=alder")
  const saved = await run(ribbon)
  report(`Alder, with its tab ${is_closed ? "closed" : "open"}: ${saved}`, saved === "A blue ribbon")
}

const links = [
  code("Bell", "Rose Walter Edith Frank", "button baker arrow linen saddle moss", "software", ""),
  code("Cole", "Jim Philip Daniel Raj", "grove story garden paddle radio clover", "jeopardy", ""),
]

for (const apart of [0, 50, 100]) {
  await open({})
  const tabs = [await new_tab(), await new_tab()]
  await Promise.all(tabs.map((tab, at) => sleep(at * apart).then(() => tab.visit(`?made=${links[at]}`))))
  await sleep(300)
  const shown = []
  for (const tab of tabs) {
    shown.push(await tab.run(family))
    await tab.visit(await tab.run(() => location.search))
    shown.push(await tab.run(family))
    await tab.close()
  }

  const wanted = ["Bell", "Bell", "Cole", "Cole"].map(it => [it, false])
  report(`Two links, ${apart} ms apart: ${JSON.stringify(shown)}`, isDeepStrictEqual(shown, wanted))
}

await close()
