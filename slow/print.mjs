// Checks that a finished quilt keeps its colors on paper. A browser leaves backgrounds out of a
// print unless it's told not to, which the page tests can't see.
//
//     stet release && node slow/print.mjs
import { ask, births_from, close, open, report, run } from "../test/chromium.mjs"

const births = births_from("0 1 chair, 2 3 money, 10 11 chimney")
await ask("Emulation.setEmulatedMedia", { media: "print" })
await open({ quilts: { Alder: { births } } })

// Whatever is shown with a strong color behind it would lose its meaning without that color.
const faded = await run(() => [...document.querySelectorAll("main *")].filter(element => {
  const { backgroundColor, printColorAdjust } = getComputedStyle(element)
  const [red, green, blue, alpha = 1] = backgroundColor.match(/[\d.]+/g).map(Number)
  const is_strong = alpha > 0.5 && Math.min(red, green, blue) < 200
  return element.checkVisibility() && is_strong && printColorAdjust !== "exact"
}).map(element => element.className))

await close()
report(`What would lose its color: ${faded.join(", ") || "nothing"}`, faded.length === 0)
