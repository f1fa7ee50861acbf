#!/usr/bin/env node
// Plays the built page with other keyboard layouts. A page test can't, since its keys have the
// places that they do in English, and others have none.
import assert from "node:assert/strict"
import { close, evaluate, expectShown, openTab, origin, send } from "./shared/chromium.mjs"

async function openShow(show) {
  await openTab(`${origin}/?show=${show}`)
  await expectShown("Your viewpoint is in the middle, 105 cm high.")
}

// `place` is the letter that the key has in English.
async function press(key, place, { shift = false } = {}) {
  for (const type of ["keyDown", "keyUp"]) {
    await send("Input.dispatchKeyEvent", { type, key, code: `Key${place}`, modifiers: shift ? 8 : 0 })
  }
}

async function mouse(type, along, height, buttons) {
  const { x, y } = await evaluate(`new DOMPoint(${along}, ${186 - height})
    .matrixTransform(document.querySelector(".chart").getScreenCTM()).toJSON()`)
  await send("Input.dispatchMouseEvent", { type, x, y, buttons, button: buttons ? "left" : "none" })
}

// What the keys in the places of W, D, S, A and L give, by themselves and then with Shift, and then
// those in the places of Q, E, C, R and V.
const layouts = {
  english: ["w d s a l", "W D S A", "q e c r v"],
  russian: ["ц в ы ф д", "Ц В Ы Ф", "й у с к м"],
  greek: ["ς δ σ α λ", "Dead Δ Σ Α", "; ε ψ ρ ω"],
  hebrew: ["' ג ד ש ך", "W D S A", "/ ק ב ר ה"],
  arabic: ["ص ي س ش م", "\u064b ] \u064d \u0650", "ض ث ؤ ق ر"],
  thai: ["ไ ก ห ฟ ส", '" ฏ ฆ ฤ', "ๆ ำ แ พ อ"],
}

async function goRound(keys, stride, shift) {
  const views = [
    `in the middle, ${105 + stride}`,
    `${stride} cm right, ${105 + stride}`,
    `${stride} cm right, 105`,
    "in the middle, 105",
  ]
  for (const [i, view] of views.entries()) {
    await press(keys[i], "WDSA"[i], { shift })
    await expectShown(`Your viewpoint is ${view} cm high.`)
  }
}

try {
  // A press that's never released, and then a Cyrillic keyboard.
  await openShow(412)
  await mouse("mousePressed", 110, 116, 1)
  await mouse("mouseMoved", 20, 45, 0)
  await press("в", "D")
  await expectShown("Your viewpoint is 4 cm right, 105 cm high.")
  await press("В", "D", { shift: true })
  await expectShown("Your viewpoint is 5 cm right, 105 cm high.")
  await expectShown("The lamp is 110 cm right, 116 cm high.")

  for (const [i, layout] of Object.values(layouts).entries()) {
    const [plain, shifted, more] = layout.map(keys => keys.split(" "))
    await openShow(1 + i)
    await goRound(plain, 4, false)
    await goRound(shifted, 1, true)
    const pressAt = place => press(more["QECRV".indexOf(place)], place)
    for (const place of "ECEC") await pressAt(place)
    await expectShown(", 2 ")
    await pressAt("R")
    for (const place of "QCQC") await pressAt(place)
    await expectShown(", 2 ")
    assert.doesNotMatch(await evaluate(`document.querySelector(".chalked").textContent`), /3/)

    await mouse("mousePressed", 110, 116, 1)
    await press(plain[4], "L")
    await expectShown("Next heap")
    await evaluate(`document.querySelector(".skip")?.click()`)
    await expectShown("Through the lamp")
    await pressAt("V")
    await expectShown("The heap as the lamp sees it")
  }

  // A Latin letter or an arrow means what it says, wherever it is. These are AZERTY, BÉPO and Neo.
  await openShow(100)
  for (const [key, place] of [["z", "W"], ["é", "W"], ["ArrowLeft", "S"], ["a", "Q"]]) {
    await press(key, place)
  }
  await expectShown("Your viewpoint is 4 cm left, 105 cm high.")
  await expectShown("The lamp is 1 cm left, 105 cm high.")
} finally {
  await close()
}
