#!/usr/bin/env node
// Rides up to tall towers, and measures the letters of their billing. A page test would take too
// long to get there, and can only measure boxes.
import assert from "node:assert/strict"
import { withChromium } from "./chromium.mjs"

// Runs in the page. Its frames come only when they're asked for, and its pictures aren't drawn.
function takeOver() {
  HTMLCanvasElement.prototype.getContext = () => null
  delete window.AudioContext
  let [now, frames] = [0, []]
  window.requestAnimationFrame = callback => frames.push(callback)
  window.nextFrame = () => {
    now += 100
    for (const callback of frames.splice(0)) callback(now)
    return scheduler.yield()
  }
}

// Runs in the page. Obeys the gauge ten times a second, and gives the billing.
async function rideTo(acrobats) {
  const read = selector => document.querySelector(selector).textContent
  const send = (type, code) =>
    document.querySelector("main").dispatchEvent(new KeyboardEvent(type, { code, bubbles: true }))

  document.querySelector(".placard .primary")?.click()
  await nextFrame()
  while (read(".cue") === "Ready…") await new Promise(resolve => setTimeout(resolve, 20))
  while (Number(read("#acrobats")) < acrobats) {
    const cue = read(".cue")
    if (cue === "Timber!") throw new Error(`fell under ${read("#acrobats")} acrobats`)
    const key = cue.includes("←") ? "ArrowLeft" : cue.includes("→") ? "ArrowRight" : "KeyX"
    send("keydown", key)
    await nextFrame()
    send("keyup", key)
  }

  return [".herald", "h1", ".boast"].map(read)
}

// Runs in the page, and lists what's wrong with the billing.
function findFaults() {
  const pen = new OffscreenCanvas(1, 1).getContext("2d")

  // The box round a piece's letters, and the shadow that a headline has.
  function inkOf(piece) {
    const style = getComputedStyle(piece)
    pen.font = `${style.fontStyle} ${style.fontWeight} ${style.fontSize} ${style.fontFamily}`
    const isUpper = style.textTransform === "uppercase"
    const letters = pen.measureText(isUpper ? piece.textContent.toUpperCase() : piece.textContent)
    const shadow = style.textShadow === "none" ? 0 : 0.065 * parseFloat(style.fontSize)
    const range = new Range()
    range.selectNodeContents(piece)
    const { left, right, top, bottom } = range.getBoundingClientRect()
    return {
      left,
      right: right + shadow,
      top: top + letters.fontBoundingBoxAscent - letters.actualBoundingBoxAscent,
      bottom: bottom - letters.fontBoundingBoxDescent + letters.actualBoundingBoxDescent + shadow,
    }
  }

  // Letters are measured to the nearest pixel.
  const holds = (outer, inner) =>
    inner.left > outer.left - 1 && inner.right < outer.right + 1
    && inner.top > outer.top - 1 && inner.bottom < outer.bottom + 1

  const faults = []
  for (const animation of document.getAnimations()) animation.finish()
  const billing = document.querySelector(".billing")
  let above = -Infinity
  for (const piece of [...billing.children].filter(it => it.checkVisibility())) {
    const ink = inkOf(piece)
    if (!holds(billing.getBoundingClientRect(), ink)) faults.push(`"${piece.textContent}" is cut off`)
    if (ink.top <= above) faults.push(`"${piece.textContent}" touches the piece above`)
    above = ink.bottom
  }

  return faults
}

const boast = "The printer has run out of adjectives, and fled"
const faults = []

async function lookIn(phone, windows) {
  for (const [width, height] of windows) {
    await phone.resize(width, height)
    for (const fault of await phone.run(findFaults)) faults.push(`${width} by ${height}: ${fault}`)
  }
}

await withChromium(async open => {
  const phone = await open("/?ring=412", 390, 844, takeOver)
  assert.deepEqual(
    await phone.run(rideTo, 11),
    ["Enter Mademoiselle Fifi (another one)!", "Infinity Outnumbered 2 to 1!!!", boast],
  )

  await lookIn(phone, [[320, 568], [280, 653]])
  assert.deepEqual(
    await phone.run(rideTo, 19),
    ["Enter Ivan's mother (another one)!", "Infinity Outnumbered 10 to 1!!!", boast],
  )

  await lookIn(phone, [[390, 844]])
})

assert.ok(faults.length === 0, `${faults.length} faults, from:\n${faults.slice(0, 20).join("\n")}`)
