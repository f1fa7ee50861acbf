// Serves the built page and drives Chromium, for the scripts to share.
import assert from "node:assert/strict"
import { spawn, spawnSync } from "node:child_process"
import { once } from "node:events"
import { existsSync, mkdtempSync, readFileSync, rmSync } from "node:fs"
import { createServer } from "node:http"
import { tmpdir } from "node:os"
import { extname, join } from "node:path"
import { setTimeout as sleep } from "node:timers/promises"

const types = { ".html": "text/html", ".js": "text/javascript", ".css": "text/css" }
const server = createServer((request, response) => {
  const path = new URL(request.url, origin).pathname
  const file = join(process.env.SITE, path === "/" ? "index.html" : path)
  if (!existsSync(file)) return response.writeHead(404).end()
  response.writeHead(200, { "content-type": types[extname(file)] ?? "" }).end(readFileSync(file))
}).listen(0, "127.0.0.1")
await once(server, "listening")
export const origin = `http://127.0.0.1:${server.address().port}`

const program = process.env.CHROME_PATH ?? process.env.CHROME
  ?? ["chromium", "chromium-browser", "google-chrome"].find(name => !spawnSync(name, ["--version"]).error)
const profile = mkdtempSync(join(tmpdir(), "junk-pile-"))
const flags = ["--headless", "--remote-debugging-pipe", "--window-size=1280,900"]

// Chromium has no sandbox for root, and won't start unless it's told so. It opens only this page.
if (process.getuid?.() === 0) flags.push("--no-sandbox")
const chromium = spawn(program, [...flags, `--user-data-dir=${profile}`], {
  stdio: ["ignore", "ignore", "ignore", "pipe", "pipe"],
  timeout: 120_000,
})
const exited = once(chromium, "exit")

// Chromium's DevTools protocol is JSON, with a zero byte after each message.
const waiting = []
let unread = "", sessionId
chromium.stdio[4].setEncoding("utf8").on("data", text => {
  const messages = (unread + text).split("\0")
  unread = messages.pop()
  for (const message of messages.map(it => JSON.parse(it))) waiting[message.id - 1]?.(message)
})

export async function send(method, params) {
  const reply = new Promise(resolve => waiting.push(resolve))
  chromium.stdio[3].write(JSON.stringify({ id: waiting.length, method, params, sessionId }) + "\0")
  const { result, error } = await Promise.race([reply, exited.then(() => ({ error: "exited" }))])
  assert.equal(error, undefined)
  return result
}

export async function evaluate(expression) {
  return (await send("Runtime.evaluate", { expression, returnByValue: true })).result.value
}

export async function expectShown(words) {
  const shown = () => evaluate(`document.querySelector("#stage")?.ariaLabel + document.body?.innerText`)
  for (let i = 0; i < 300 && !`${await shown()}`.includes(words); i++) await sleep(100)
  assert.ok(`${await shown()}`.includes(words), `"${words}" isn't in: ${await shown()}`)
}

// Later calls go to this tab. Returns a function that sends them back to it.
export async function openTab(url) {
  sessionId = undefined
  const { targetId } = await send("Target.createTarget", { url })
  const own = sessionId = (await send("Target.attachToTarget", { targetId, flatten: true })).sessionId
  return () => { sessionId = own }
}

export async function resize(width, height) {
  await send("Emulation.setDeviceMetricsOverride", { width, height, deviceScaleFactor: 1, mobile: false })
}

export const boxOf = selector => evaluate(`document.querySelector("${selector}").getBoundingClientRect().toJSON()`)

// Clicks an element in its middle, or at `place`, which is in pixels from its top left corner.
export async function click(selector, place) {
  const box = await boxOf(selector)
  const [x, y] = place ?? [box.width / 2, box.height / 2]
  for (const type of ["mousePressed", "mouseReleased"]) {
    await send("Input.dispatchMouseEvent", { type, x: box.x + x, y: box.y + y, button: "left", clickCount: 1 })
  }
}

export async function pressKeys(keys) {
  for (const key of keys) {
    for (const type of ["keyDown", "keyUp"]) await send("Input.dispatchKeyEvent", { type, key })
  }
}

export async function close() {
  sessionId = undefined
  await send("Browser.close").catch(() => {})
  await exited
  server.close()
  rmSync(profile, { recursive: true, maxRetries: 5 })
}
