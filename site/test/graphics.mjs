#!/usr/bin/env node
// Restarts Chromium's graphics under the built page, which wipes every canvas. A page test can't.
import assert from "node:assert/strict"
import { setTimeout as sleep } from "node:timers/promises"
import { click, close, evaluate, expectShown, openTab, origin, pressKeys, resize, send } from "./shared/chromium.mjs"
import { remembering, wholeShow } from "./shared/show.mjs"

async function open(query) {
  await openTab("about:blank")
  await resize(1280, 800)
  await send("Page.navigate", { url: `${origin}/${query}` })
  await expectShown("Shadow of the Junk Pile")
}

// The words, what's stored, and a digest of each canvas, which is null if it's blank.
function readPage() {
  const pictures = []
  for (const canvas of document.querySelectorAll("canvas")) {
    const [picture, blank] = [canvas, canvas.cloneNode()].map(it => it.toDataURL())
    pictures.push(picture === blank ? null : [...picture].reduce((sum, it) => sum * 31 + it.charCodeAt() | 0, 0))
  }

  return { pictures, words: document.body.innerText, stored: { ...localStorage } }
}

// Every canvas on the screen comes back just as it was, and nothing else changes.
async function expectBackAfterRestart(count) {
  // A canvas has no width of its own until it's painted.
  for (let i = 0; i < 300 && await evaluate(`!!document.querySelector("canvas:not([width])")`); i++) await sleep(100)
  await sleep(1000)
  const before = await evaluate(`(${readPage})()`)
  assert.deepEqual(before.pictures.map(it => it !== null), Array(count).fill(true))

  await evaluate(`restored = new Set(); addEventListener("contextrestored", it => restored.add(it.target), true)`)
  await send("Browser.crashGpuProcess")
  for (let i = 0; i < 300 && await evaluate("restored.size") < count; i++) await sleep(100)
  assert.equal(await evaluate("restored.size"), count, "the browser didn't lose and restore every canvas")
  await sleep(2000)
  assert.deepEqual(await evaluate(`(${readPage})()`), before)
}

try {
  await open("?show=412")
  for (const redCan of [[580, 137], [415, 130]]) await click("#stage", redCan)
  await pressKeys(["d", "d", "w", ...Array(110).fill("ArrowRight"), ...Array(11).fill("ArrowUp")])
  await expectShown("Chalked: 1 red can, 2 red can.")
  await expectShown("The lamp is 110 cm right, 116 cm high.")
  for (let i = 0; i < 2; i++) await expectBackAfterRestart(2)
  assert.equal(await evaluate("localStorage.length"), 0)
  await pressKeys(["l", "Escape"])
  await expectShown("Total 77")
  await expectBackAfterRestart(2)

  await evaluate(remembering(wholeShow))
  await open("?show=412")
  await expectShown("You scored 272")
  await expectBackAfterRestart(5)

  await open("?show=412&heap=1&along=130&height=90&view=lamp")
  await expectShown("The heap as the lamp sees it")
  await expectShown("397 covered\n39 missed\n173 spilled\nworth 56")
  await expectBackAfterRestart(2)
} finally {
  await close()
}
