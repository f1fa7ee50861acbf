#!/usr/bin/env node
// Opens a link in the built page. A page test can't watch its first frames, or refuse to copy.
import assert from "node:assert/strict"
import { setTimeout as sleep } from "node:timers/promises"
import { boxOf, click, close, evaluate, expectShown, openTab, origin, resize, send } from "./shared/chromium.mjs"
import { remembering, wholeShow } from "./shared/show.mjs"

const link = `${origin}/?show=412&heap=2&along=200&height=170&view=lamp`

// This runs before the page's own code, and notes each different thing that the page shows.
function watch() {
  window.texts = new Set()
  window.pictures = new Set()
  const noteText = () => document.querySelector("main") && texts.add(document.body.textContent)
  new MutationObserver(noteText).observe(document, { subtree: true, childList: true, characterData: true })
  requestAnimationFrame(function notePicture() {
    // A canvas has no width of its own until it's painted.
    const painted = document.querySelector("#stage[width]")
    if (painted) pictures.add(painted.toDataURL())
    if (!window.isDone) requestAnimationFrame(notePicture)
  })
}

const refusal = query => `This browser wouldn't copy it. The link is ${origin}/${query}`
const firstView = "?show=412&heap=1&along=114&height=100&view=studio"

const allowCopying = isAllowed =>
  send("Browser.setPermission", { permission: { name: "clipboard-write" }, setting: isAllowed ? "granted" : "denied" })

async function expectOneNotice(words) {
  await expectShown(words)
  await sleep(500)
  const notices = await evaluate(`[...document.querySelectorAll(".toast")].map(it => it.innerText.split("\\n")[0])`)
  assert.deepEqual(notices, [words])
}

try {
  await allowCopying(false)
  for (const [width, height] of [[1280, 800], [390, 760], [844, 390]]) {
    await openTab("about:blank")
    await resize(width, height)
    await send("Page.enable")

    // The show is finished, so its plain link would open at the curtain call.
    const source = `${remembering(wholeShow)}; (${watch})()`
    await send("Page.addScriptToEvaluateOnNewDocument", { source })
    await send("Page.navigate", { url: link })
    await expectShown("The heap as the lamp sees it")
    await expectShown("The lamp is 200 cm right, 170 cm high.")
    for (let i = 0; i < 300 && !await evaluate("pictures.size"); i++) await sleep(100)
    await sleep(1000)
    assert.deepEqual(await evaluate("isDone = true, [texts.size, pictures.size]"), [1, 1])

    for (let i = 0; i < 3; i++) {
      await click(".view-tools > button")
      await expectShown(`This browser wouldn't copy it. The link is ${link}`)
    }

    await sleep(1000)
    assert.equal(await evaluate(`document.querySelectorAll(".toast").length`), 1)
    const [notice, tools] = [await boxOf(".toast"), await boxOf(".view-tools")]
    assert.ok(notice.top >= tools.bottom || notice.left >= tools.right)
    assert.ok(notice.left >= 0 && notice.right <= width && notice.bottom <= height)
    assert.ok(await evaluate(`document.querySelector(".toast").scrollWidth`) <= notice.width)
  }

  // The last window is a phone's, on its side.
  await send("Page.navigate", { url: `${origin}/?show=412` })
  await expectShown("You scored 272")
  for (let i = 0; i < 3; i++) {
    await evaluate(`document.querySelector(".actions").scrollIntoView()`)
    await click(".actions button")
    await expectOneNotice(refusal("?show=412"))
  }

  await evaluate(`document.querySelector(".cameos").scrollIntoView()`)
  await click(".cameos button")
  await expectShown("Copy this view")
  assert.ok((await boxOf(".toast")).top >= (await boxOf(".actions")).bottom)
  await click(".view-tools > button")
  await expectOneNotice(refusal(firstView))

  // Each of these comes straight after each, itself included.
  const presses = [
    { isView: true, works: true, words: "Copied a link to this view." },
    { isView: true, works: false, words: refusal(firstView) },
    { isView: false, works: true, words: "Copied your score, and a link to these five heaps." },
    { isView: false, works: false, words: refusal("?show=412") },
  ]

  await resize(1280, 800)
  await send("Emulation.setFocusEmulationEnabled", { enabled: true })
  let isAtView = true
  for (const { isView, works, words } of [..."00102031121322330"].map(i => presses[i])) {
    await allowCopying(works)
    if (isView !== isAtView) await click(isView ? ".cameos button" : ".actions .primary")
    isAtView = isView
    await expectShown(isView ? "Copy this view" : "Copy a challenge")
    await click(isView ? ".view-tools > button" : ".actions button")
    await expectOneNotice(words)
  }
} finally {
  await close()
}
