#!/usr/bin/env node
// Plays the built page with other keyboard layouts. A page test can't, since its keys have the
// places that they do in English, and others have none.
import assert from "node:assert/strict"
import { spawn, spawnSync } from "node:child_process"
import { once } from "node:events"
import { existsSync, mkdtempSync, readFileSync, rmSync } from "node:fs"
import { createServer } from "node:http"
import { tmpdir } from "node:os"
import { extname, join } from "node:path"
import { setTimeout as sleep } from "node:timers/promises"

const types = { ".html": "text/html", ".js": "text/javascript", ".css": "text/css" }
const server = createServer((request, response) => {
  const path = new URL(request.url, origin).pathname
  const file = join(process.env.SITE, path === "/" ? "index.html" : path)
  if (!existsSync(file)) return response.writeHead(404).end()
  response.writeHead(200, { "content-type": types[extname(file)] ?? "" }).end(readFileSync(file))
}).listen(0, "127.0.0.1")
await once(server, "listening")
const origin = `http://127.0.0.1:${server.address().port}`

const program = process.env.CHROME_PATH ?? process.env.CHROME
  ?? ["chromium", "chromium-browser", "google-chrome"].find(name => !spawnSync(name, ["--version"]).error)
const profile = mkdtempSync(join(tmpdir(), "layouts-"))
const flags = ["--headless", "--remote-debugging-pipe", "--window-size=1280,900"]

// Chromium has no sandbox for root, and won't start unless it's told so. It opens only this page.
if (process.getuid?.() === 0) flags.push("--no-sandbox")
const chromium = spawn(program, [...flags, `--user-data-dir=${profile}`], {
  stdio: ["ignore", "ignore", "ignore", "pipe", "pipe"],
  timeout: 120_000,
})
const exited = once(chromium, "exit")

// Chromium's DevTools protocol is JSON, with a zero byte after each message.
const waiting = []
let unread = "", sessionId
chromium.stdio[4].setEncoding("utf8").on("data", text => {
  const messages = (unread + text).split("\0")
  unread = messages.pop()
  for (const message of messages.map(it => JSON.parse(it))) waiting[message.id - 1]?.(message)
})

async function send(method, params) {
  const reply = new Promise(resolve => waiting.push(resolve))
  chromium.stdio[3].write(JSON.stringify({ id: waiting.length, method, params, sessionId }) + "\0")
  const { result, error } = await Promise.race([reply, exited.then(() => ({ error: "exited" }))])
  assert.equal(error, undefined)
  return result
}

async function evaluate(expression) {
  return (await send("Runtime.evaluate", { expression, returnByValue: true })).result.value
}

async function expectShown(words) {
  const shown = () => evaluate(`document.querySelector("#stage")?.ariaLabel + document.body?.innerText`)
  for (let i = 0; i < 300 && !`${await shown()}`.includes(words); i++) await sleep(100)
  assert.ok(`${await shown()}`.includes(words), `"${words}" isn't in: ${await shown()}`)
}

async function openShow(show) {
  const { targetId } = await send("Target.createTarget", { url: `${origin}/?show=${show}` })
  sessionId = undefined
  sessionId = (await send("Target.attachToTarget", { targetId, flatten: true })).sessionId
  await expectShown("Your viewpoint is in the middle, 105 cm high.")
}

// `place` is the letter that the key has in English.
async function press(key, place, { shift = false } = {}) {
  for (const type of ["keyDown", "keyUp"]) {
    await send("Input.dispatchKeyEvent", { type, key, code: `Key${place}`, modifiers: shift ? 8 : 0 })
  }
}

async function mouse(type, along, height, buttons) {
  const { x, y } = await evaluate(`new DOMPoint(${along}, ${186 - height})
    .matrixTransform(document.querySelector(".chart").getScreenCTM()).toJSON()`)
  await send("Input.dispatchMouseEvent", { type, x, y, buttons, button: buttons ? "left" : "none" })
}

// What the keys in the places of W, D, S, A and L give, by themselves and then with Shift, and then
// those in the places of Q, E, C, R and V.
const layouts = {
  english: ["w d s a l", "W D S A", "q e c r v"],
  russian: ["ц в ы ф д", "Ц В Ы Ф", "й у с к м"],
  greek: ["ς δ σ α λ", "Dead Δ Σ Α", "; ε ψ ρ ω"],
  hebrew: ["' ג ד ש ך", "W D S A", "/ ק ב ר ה"],
  arabic: ["ص ي س ش م", "\u064b ] \u064d \u0650", "ض ث ؤ ق ر"],
  thai: ["ไ ก ห ฟ ส", '" ฏ ฆ ฤ', "ๆ ำ แ พ อ"],
}

async function goRound(keys, stride, shift) {
  const views = [
    `in the middle, ${105 + stride}`,
    `${stride} cm right, ${105 + stride}`,
    `${stride} cm right, 105`,
    "in the middle, 105",
  ]
  for (const [i, view] of views.entries()) {
    await press(keys[i], "WDSA"[i], { shift })
    await expectShown(`Your viewpoint is ${view} cm high.`)
  }
}

try {
  // A press that's never released, and then a Cyrillic keyboard.
  await openShow(412)
  await mouse("mousePressed", 110, 116, 1)
  await mouse("mouseMoved", 20, 45, 0)
  await press("в", "D")
  await expectShown("Your viewpoint is 4 cm right, 105 cm high.")
  await press("В", "D", { shift: true })
  await expectShown("Your viewpoint is 5 cm right, 105 cm high.")
  await expectShown("The lamp is 110 cm right, 116 cm high.")

  for (const [i, layout] of Object.values(layouts).entries()) {
    const [plain, shifted, more] = layout.map(keys => keys.split(" "))
    await openShow(1 + i)
    await goRound(plain, 4, false)
    await goRound(shifted, 1, true)
    const pressAt = place => press(more["QECRV".indexOf(place)], place)
    for (const place of "ECEC") await pressAt(place)
    await expectShown(", 2 ")
    await pressAt("R")
    for (const place of "QCQC") await pressAt(place)
    await expectShown(", 2 ")
    assert.doesNotMatch(await evaluate(`document.querySelector(".chalked").textContent`), /3/)

    await mouse("mousePressed", 110, 116, 1)
    await press(plain[4], "L")
    await expectShown("Next heap")
    await evaluate(`document.querySelector(".skip")?.click()`)
    await expectShown("Through the lamp")
    await pressAt("V")
    await expectShown("The heap as the lamp sees it")
  }

  // A Latin letter or an arrow means what it says, wherever it is. These are AZERTY, BÉPO and Neo.
  await openShow(100)
  for (const [key, place] of [["z", "W"], ["é", "W"], ["ArrowLeft", "S"], ["a", "Q"]]) {
    await press(key, place)
  }
  await expectShown("Your viewpoint is 4 cm left, 105 cm high.")
  await expectShown("The lamp is 1 cm left, 105 cm high.")
} finally {
  sessionId = undefined
  await send("Browser.close").catch(() => {})
  await exited
  server.close()
  rmSync(profile, { recursive: true, maxRetries: 5 })
}
