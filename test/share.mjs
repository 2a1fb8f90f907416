#!/usr/bin/env node
// Checks that Share shows its link, ready to copy, when the browser won't copy it. A page test's
// clipboard always works.
import assert from "node:assert"
import { close, open, run } from "./chromium.mjs"

await open({ last_opened: "Yarrow" })
const [shown, selected, origin] = await run(async () => {
  navigator.clipboard.writeText = () => Promise.reject(new DOMException("No", "NotAllowedError"))
  document.execCommand = () => false
  press("Share")
  while (!document.activeElement.matches("dialog textarea")) await new Promise(requestAnimationFrame)
  const { value, selectionStart, selectionEnd } = document.activeElement
  return [value, value.slice(selectionStart, selectionEnd), location.origin]
})

await close()
assert.equal(shown, `${origin}/?family=yarrow`)
assert.equal(selected, shown)
