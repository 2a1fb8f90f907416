// Serves the built site, and drives it in Chromium, for what the page tests can't see.
import { spawn } from "node:child_process"
import { once } from "node:events"
import { mkdirSync, mkdtempSync, readFile, rmSync } from "node:fs"
import { createServer } from "node:http"
import { tmpdir } from "node:os"
import { extname, join } from "node:path"
import { setTimeout as sleep } from "node:timers/promises"
import { crc32 } from "node:zlib"

// `stet test` starts its scripts side by side. They take turns, so that none slows one that's timed.
const turn = join(tmpdir(), `quilt-turn-${process.ppid}`)
for (let tries = 0; tries < 1800 && !mkdirSync(turn, { recursive: true }); tries++) await sleep(100)
process.on("exit", () => rmSync(turn, { recursive: true, force: true }))

const site = process.env.SITE ?? "site/dist"
const types = { ".html": "text/html", ".css": "text/css", ".js": "text/javascript" }
const server = createServer((request, response) => {
  const file = join(site, request.url.split("?")[0] === "/" ? "index.html" : request.url)
  response.setHeader("content-type", types[extname(file)] ?? "application/octet-stream")
  readFile(file, (_, bytes) => response.end(bytes))
}).listen(0, "127.0.0.1").unref()
await once(server, "listening")

const profile = mkdtempSync(join(tmpdir(), "quilt-"))
const flags = ["--headless", "--no-sandbox", "--remote-debugging-pipe", `--user-data-dir=${profile}`]
const stdio = ["ignore", "ignore", "ignore", "pipe", "pipe"]
const browser = spawn(process.env.CHROME_PATH ?? "chromium", flags, { stdio, timeout: +(process.env.SECONDS_ALLOWED ?? 60) * 1000 })

const waiting = []
let unread = ""
browser.stdio[4].on("data", text => {
  const messages = (unread + text).split("\0")
  unread = messages.pop()
  for (const { id, result } of messages.map(it => JSON.parse(it))) waiting[id]?.(result)
})

const send = (method, params, sessionId) => new Promise(resolve => {
  const id = waiting.push(resolve) - 1
  browser.stdio[3].write(JSON.stringify({ id, method, params, sessionId }) + "\0")
})

// Code that's given to `run` can call these in the page.
const page_helpers = {
  // Presses the button that has this label.
  press: label => [...document.querySelectorAll("button")]
    .find(it => (it.ariaLabel ?? it.textContent).trim() === label).click(),

  pick: id => document.querySelector(`#person-${id}`).dispatchEvent(new MouseEvent("click", { bubbles: true })),

  type: (field, text) => {
    field.value = text
    field.dispatchEvent(new Event("input", { bubbles: true }))
  },

  // Waits until something matches the selector, and returns it.
  until: async selector => {
    while (!document.querySelector(selector)) await new Promise(requestAnimationFrame)
    return document.querySelector(selector)
  },
}

const preamble = Object.entries(page_helpers).map(([name, helper]) => `const ${name} = ${helper};`).join("")

// Each tab has a window and a process of its own, and they share storage.
export async function new_tab() {
  const { targetId } = await send("Target.createTarget", { url: "about:blank", newWindow: true })
  const { sessionId } = await send("Target.attachToTarget", { targetId, flatten: true })
  const ask = (method, params) => send(method, params, sessionId)

  // Calls the function in the page, where it only has its arguments and the page's helpers.
  const run = async (action, ...values) => {
    const expression = `{ ${preamble} (${action})(...${JSON.stringify(values)}) }`
    const call = { expression, returnByValue: true, awaitPromise: true }
    return (await ask("Runtime.evaluate", call))?.result.value
  }

  // Waits until the page is drawn.
  const visit = async (query = "") => {
    await run(() => document.body.replaceChildren())
    await ask("Page.navigate", { url: `http://127.0.0.1:${server.address().port}/${query}` })
    while (!(await run(() => document.querySelector(".toolbar") !== null))) await sleep(20)
  }

  await ask("Page.enable")
  return { ask, run, visit, close: () => send("Target.closeTarget", { targetId }) }
}

export const { ask, run, visit } = await new_tab()

// A made family's code, from its surname, ancestors, newcomers, legend and riddle.
export const code = (...parts) => {
  const lines = Buffer.from(parts.join("\n"))
  return `${lines.toString("base64url")}.${crc32(lines).toString(16).padStart(8, "0")}`
}

// Each birth is written as its parents' ids and its word, as in "0 1 chair, 2 3 money".
export const births_from = shorthand => shorthand.split(", ").map(birth => {
  const [first, second, word] = birth.split(" ")
  return { first: +first, second: +second, word }
})

// Prints what was found, and fails the script if that's wrong.
export function report(finding, is_right) {
  console.log(is_right ? finding : `WRONG: ${finding}`)
  if (!is_right) process.exitCode = 1
}

// Opens the page with this chest saved, and waits until it's drawn.
export async function open(chest) {
  const source = `localStorage.clear(); localStorage.chest = '${JSON.stringify(chest)}'`
  const { identifier } = await ask("Page.addScriptToEvaluateOnNewDocument", { source })
  await visit()
  await ask("Page.removeScriptToEvaluateOnNewDocument", { identifier })
}

export async function close() {
  send("Browser.close")
  await once(browser, "exit")
  rmSync(profile, { recursive: true, force: true, maxRetries: 5 })
}
