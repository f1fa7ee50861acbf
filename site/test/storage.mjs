#!/usr/bin/env node
// Fills Chromium's real storage. In a page test it's all or nothing, and no tab's copy is ever stale.
import assert from "node:assert/strict"
import { setTimeout as sleep } from "node:timers/promises"
import { close, evaluate, expectShown, openTab, origin, pressKeys } from "./shared/chromium.mjs"
import { guess, remembering, wholeShow } from "./shared/show.mjs"

const unsaved = "couldn't be saved"

function fill() {
  let filler = ""
  for (let size = 1 << 23; size >= 1; size /= 2) {
    try {
      localStorage.filler = filler + "x".repeat(size)
      filler += "x".repeat(size)
    } catch {}
  }
}

// Tries the heap that's due in show 412, with no room for it.
async function tryWhenFull(spots) {
  await evaluate(`localStorage.clear(); ${remembering(spots)}`)
  const backToTab = await openTab(`${origin}/?show=412`)
  await expectShown("Your viewpoint is")
  await evaluate(`(${fill})()`)
  await pressKeys(["ArrowUp", "l", "Escape"])
  await expectShown(`Your try ${unsaved}`)
  return backToTab
}

const stored = async key => JSON.parse(await evaluate(`localStorage.getItem("${key}")`))

try {
  await openTab(`${origin}/?show=7`)
  await expectShown("Your viewpoint is")

  // Room comes a little at a time, so the encore fits before the best total does.
  await tryWhenFull(wholeShow.slice(0, 4))
  const spots = [...(await stored("junk-pile-tries/412")).spots, { along: 0, height: 106 }]
  const chalks = Array(5).fill({ holders: [null, null, null] })
  const needed = JSON.stringify({ spots, turn: 1, chalks }).length
  await evaluate(`localStorage.filler = localStorage.filler.slice(${needed} - localStorage["junk-pile-tries/412"].length)`)
  await sleep(5000)
  assert.deepEqual((await stored("junk-pile-tries/412")).spots, spots)
  assert.equal(await stored("junk-pile"), null)
  await evaluate(`delete localStorage.filler`)
  await sleep(5000)
  assert.equal((await stored("junk-pile")).best_total, 272)
  assert.ok(!(await evaluate("document.body.innerText")).includes(unsaved))

  // A tab that's stalled has a timer due before it hears what another tab has saved. It makes the
  // room itself, so that its own copy of the storage has some.
  const backToOther = await openTab(`${origin}/?show=7`)
  await expectShown("Your viewpoint is")
  const backToStalled = await tryWhenFull([])
  const stall = evaluate(`delete localStorage.filler; for (const end = Date.now() + 5000; Date.now() < end;);`)
  backToOther()
  await sleep(1000)

  // The other tab may not hear of the room until the stall is over, so it makes its own too.
  await evaluate(`delete localStorage.filler; ${remembering([guess])}`)
  assert.deepEqual((await stored("junk-pile-tries/412")).spots, [guess], "the other tab couldn't save")
  await stall
  await sleep(5000)
  assert.deepEqual((await stored("junk-pile-tries/412")).spots, [guess])
  backToStalled()
  assert.ok(!(await evaluate("document.body.innerText")).includes(unsaved))
} finally {
  await close()
}
