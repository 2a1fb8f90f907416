// Checks that a finished quilt keeps its colors on paper. A browser leaves backgrounds out of a
// print unless it's told not to, which the page tests can't see.
//
//     stet release && node slow/print.mjs
import { spawn } from "node:child_process"
import { once } from "node:events"
import { mkdtempSync, readFile, rmSync } from "node:fs"
import { createServer } from "node:http"
import { tmpdir } from "node:os"
import { extname, join } from "node:path"
import { setTimeout as sleep } from "node:timers/promises"

const types = { ".html": "text/html", ".css": "text/css", ".js": "text/javascript" }
const server = createServer((request, response) => {
  const file = join("site/dist", request.url === "/" ? "index.html" : request.url)
  response.setHeader("content-type", types[extname(file)] ?? "application/octet-stream")
  readFile(file, (_, bytes) => response.end(bytes))
}).listen(0, "127.0.0.1").unref()
await once(server, "listening")

const profile = mkdtempSync(join(tmpdir(), "quilt-"))
const flags = ["--headless", "--no-sandbox", "--remote-debugging-pipe", `--user-data-dir=${profile}`]
const stdio = ["ignore", "ignore", "ignore", "pipe", "pipe"]
const browser = spawn("chromium", flags, { stdio, timeout: 60_000 })

const waiting = []
let unread = ""
browser.stdio[4].on("data", text => {
  const messages = (unread + text).split("\0")
  unread = messages.pop()
  for (const { id, result } of messages.map(it => JSON.parse(it))) waiting[id]?.(result)
})

const send = (method, params, sessionId) => new Promise(resolve => {
  const id = waiting.push(resolve) - 1
  browser.stdio[3].write(JSON.stringify({ id, method, params, sessionId }) + "\0")
})

const { targetId } = await send("Target.createTarget", { url: "about:blank" })
const { sessionId } = await send("Target.attachToTarget", { targetId, flatten: true })
const ask = (method, params) => send(method, params, sessionId)
const run = async code =>
  (await ask("Runtime.evaluate", { expression: `(${code})()`, returnByValue: true }))?.result.value

await ask("Page.enable")
const births = [[0, 1, "chair"], [2, 3, "money"], [10, 11, "chimney"]]
  .map(([first, second, word]) => ({ first, second, word }))
const chest = JSON.stringify({ quilts: { Alder: { births } } })
await ask("Page.addScriptToEvaluateOnNewDocument", { source: `localStorage.chest = '${chest}'` })
await ask("Emulation.setEmulatedMedia", { media: "print" })
await ask("Page.navigate", { url: `http://127.0.0.1:${server.address().port}/` })
while (!(await run(() => document.querySelector(".finale") !== null))) await sleep(100)

// Whatever is shown with a strong color behind it would lose its meaning without that color.
const faded = await run(() => [...document.querySelectorAll("main *")].filter(element => {
  const { backgroundColor, printColorAdjust } = getComputedStyle(element)
  const [red, green, blue, alpha = 1] = backgroundColor.match(/[\d.]+/g).map(Number)
  const is_strong = alpha > 0.5 && Math.min(red, green, blue) < 200
  return element.checkVisibility() && is_strong && printColorAdjust !== "exact"
}).map(element => element.className))

send("Browser.close")
await once(browser, "exit")
rmSync(profile, { recursive: true, force: true, maxRetries: 5 })
console.log(faded.length === 0 ? "ok" : `These would lose their color: ${faded.join(", ")}`)
process.exitCode = faded.length === 0 ? 0 : 1
