#!/usr/bin/env node
// Rides up to tall towers, and measures the letters of their billing. A page test would take too
// long to get there, and can only measure boxes.
import assert from "node:assert/strict"
import { withChromium } from "./chromium.mjs"

// Runs in the page. Its frames come only when they're asked for, and its pictures aren't drawn.
function takeOver() {
  HTMLCanvasElement.prototype.getContext = () => null
  delete window.AudioContext

  // An entrance that has ended can't be found, so each is held at its start.
  const still = new CSSStyleSheet()
  still.replaceSync("h1 { animation-play-state: paused !important }")
  document.adoptedStyleSheets.push(still)

  let [now, frames] = [0, []]
  window.requestAnimationFrame = callback => frames.push(callback)
  window.nextFrame = () => {
    now += 100
    for (const callback of frames.splice(0)) callback(now)
    return scheduler.yield()
  }
}

// Runs in the page. Obeys the gauge ten times a second, and gives the billing.
async function rideTo(acrobats) {
  const read = selector => document.querySelector(selector).textContent
  const send = (type, code) =>
    document.querySelector("main").dispatchEvent(new KeyboardEvent(type, { code, bubbles: true }))

  document.querySelector(".placard .primary")?.click()
  do await new Promise(resolve => setTimeout(resolve, 20))
  while (read(".cue") === "Ready…")

  while (Number(read("#acrobats")) < acrobats) {
    const cue = read(".cue")
    if (cue === "Timber!") throw new Error(`fell under ${read("#acrobats")} acrobats`)
    const key = cue.includes("←") ? "ArrowLeft" : cue.includes("→") ? "ArrowRight" : "KeyX"
    send("keydown", key)
    await nextFrame()
    send("keyup", key)
  }

  return [".herald", "h1", ".boast"].map(read)
}

// Runs in the page, and lists what's wrong with the billing, or with the room that it leaves.
function findFaults() {
  const pen = new OffscreenCanvas(1, 1).getContext("2d")

  // The box round a piece's letters, and the shadow that a headline has.
  function inkOf(piece) {
    const style = getComputedStyle(piece)
    pen.font = `${style.fontStyle} ${style.fontWeight} ${style.fontSize} ${style.fontFamily}`
    const shadow = style.textShadow === "none" ? 0 : 0.065 * parseFloat(style.fontSize)
    const ink = { left: Infinity, right: -Infinity, top: Infinity, bottom: -Infinity }
    const range = new Range()
    for (const { 0: letter, index } of piece.textContent.matchAll(/\S/g)) {
      range.setStart(piece.firstChild, index)
      range.setEnd(piece.firstChild, index + 1)
      const box = range.getBoundingClientRect()
      const size = pen.measureText(style.textTransform === "none" ? letter : letter.toUpperCase())
      const baseline = box.top + size.fontBoundingBoxAscent
      ink.left = Math.min(ink.left, box.left)
      ink.right = Math.max(ink.right, box.right + shadow)
      ink.top = Math.min(ink.top, baseline - size.actualBoundingBoxAscent)
      ink.bottom = Math.max(ink.bottom, baseline + size.actualBoundingBoxDescent + shadow)
    }

    return ink
  }

  // Letters are measured to the nearest pixel.
  const holds = (outer, inner) =>
    inner.left > outer.left - 1 && inner.right < outer.right + 1
    && inner.top > outer.top - 1 && inner.bottom < outer.bottom + 1

  const boxOf = selector => document.querySelector(selector).getBoundingClientRect()
  const faults = []

  // The headline makes an entrance, which is kept so that each window can see it halfway through.
  const headline = document.querySelector("h1")
  headline.entrance ??= headline.getAnimations()[0]
  headline.entrance.currentTime = 150
  const entering = boxOf("h1")
  headline.entrance.finish()
  if (!holds(boxOf("h1"), entering)) faults.push("the headline spreads out as it enters")

  // A third line would make the stage jump.
  const lineHeight = parseFloat(getComputedStyle(headline).lineHeight)
  if (boxOf("h1").height > 2.5 * lineHeight) faults.push("the headline takes three lines")

  let above = -Infinity
  for (const piece of document.querySelectorAll(".billing > *")) {
    if (!piece.checkVisibility()) continue
    const ink = inkOf(piece)
    if (!holds(boxOf(".billing"), ink)) faults.push(`"${piece.textContent}" is cut off`)
    if (ink.top <= above) faults.push(`"${piece.textContent}" touches the piece above`)
    above = ink.bottom
  }

  const view = { left: 0, top: 0, right: visualViewport.width, bottom: visualViewport.height }
  for (const part of ["main", ".billing", ".handlebars", ".scoreboard"]) {
    if (!holds(view, boxOf(part))) faults.push(`${part} is out of view`)
  }

  // The welcome covers the ring view.
  const picture = boxOf(document.querySelector(".placard") ? ".side-view" : ".ring-view")
  if (boxOf(".side-view").top < above || picture.height < 50) faults.push("a picture has no room")

  return faults
}

const boast = "The printer has run out of adjectives, and fled"

// Phones either way up, the smallest windows that the game fits, and both sides of each change of
// layout.
const windows = [
  [280, 320], [280, 520], [280, 521], [280, 653], [320, 568], [344, 882], [360, 640], [390, 844],
  [412, 915], [520, 521], [568, 260], [568, 300], [568, 320], [699, 520], [700, 260], [700, 521],
  [700, 844], [740, 280], [740, 701], [768, 1024], [844, 390], [1280, 800],
]

const faults = []

async function lookIn(phone, windows) {
  for (const [width, height] of windows) {
    await phone.resize(width, height)
    for (const fault of await phone.run(findFaults)) faults.push(`${width} by ${height}: ${fault}`)
  }
}

await withChromium(async open => {
  const phone = await open("/?ring=412", 390, 844, takeOver)
  assert.deepEqual(
    await phone.run(rideTo, 11),
    ["Enter Mademoiselle Fifi (another one)!", "Infinity Outnumbered 2 to 1!!!", boast],
  )

  await lookIn(phone, [[320, 568], [280, 653]])
  assert.deepEqual(
    await phone.run(rideTo, 19),
    ["Enter Ivan's mother (another one)!", "Infinity Outnumbered 10 to 1!!!", boast],
  )

  await lookIn(phone, [[390, 844]])

  // This is one of the few rings in which the gauge alone gets a rider that far.
  const tall = await open("/?ring=482", 390, 844, takeOver)
  await lookIn(tall, windows)
  for (let acrobats = 0; acrobats <= 99; acrobats++) {
    await tall.run(rideTo, acrobats)
    await lookIn(tall, windows)
  }
})

assert.ok(faults.length === 0, `${faults.length} faults, from:\n${faults.slice(0, 12).join("\n")}`)
