#!/usr/bin/env node
// Checks in Chromium that plain threads show without resting on a patch, and that the heirlooms'
// stand out more. The page tests can't see a stroke.
import { births_from, close, open, report, run } from "./chromium.mjs"

const births = births_from("1 2 awhile, 0 2 plow, 7 10 shadow, 5 11 prowl")
await open({ quilts: { Yarrow: { births } }, last_opened: "Yarrow" })

const [plain, edge, strand] = await run(() => [".plain-thread", ".plain-edge", ".strand"].map(name => {
  document.getAnimations().forEach(animation => animation.finish())
  const { stroke, strokeWidth, opacity } = getComputedStyle(document.querySelector(name))
  const [red, green, blue] = stroke.match(/\d+/g).map(part => (part / 255) ** 2.2)
  const light = 0.2126 * red + 0.7152 * green + 0.0722 * blue
  return { light, width: parseFloat(strokeWidth), opacity: +opacity }
}))

await close()
const contrast = (edge.light + 0.05) / (plain.light + 0.05)
const is_clear = contrast >= 4.5 && plain.opacity === 1 && plain.width >= 2 && edge.width > plain.width
report(JSON.stringify({ contrast, plain, edge, strand }), is_clear && strand.width >= 2 * plain.width)
