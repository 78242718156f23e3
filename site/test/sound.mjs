#!/usr/bin/env node
// Listens to the band, in a browser that allows no sound until a finger has lifted or a key is hit.
import assert from "node:assert/strict"
import { withChromium } from "./chromium.mjs"

// Runs in the page. It meters all that reaches the speaker, and notes the hump of each sound.
function eavesdrop() {
  const band = (window.band = { context: null, peak: 0, sounds: [] })
  window.humps = () => Number(document.querySelector("#humps").textContent)
  window.AudioContext = class extends AudioContext {
    constructor() {
      super()
      band.context = this
      const meter = new AnalyserNode(this, { fftSize: 8192 })
      meter.connect(this.destination)
      Object.defineProperty(this, "destination", { value: meter })
      const samples = new Float32Array(meter.fftSize)
      setInterval(() => {
        meter.getFloatTimeDomainData(samples)
        band.peak = Math.max(band.peak, ...samples)
      }, 20)
    }
  }

  const start = OscillatorNode.prototype.start
  OscillatorNode.prototype.start = function (when) {
    start.call(this, when)
    if (this.context.state !== "running") return

    // The scoreboard is redrawn just after the band has played.
    setTimeout(() => band.sounds.push({ hump: humps(), isClunk: this.type === "square" }))
  }
}

const inButton = { x: 50, y: 600 }
const touch = (phone, type, ...touchPoints) =>
  phone.send("Input.dispatchTouchEvent", { type, touchPoints })

// Listens to the next three humps of a ride that's far out of step.
async function expectClunksAtTheirHumps(phone) {
  await phone.until(() => band.context.state === "running")
  const from = await phone.run(() => humps())
  await phone.until(last => humps() > last && band.peak > 0, from + 3)
  const sounds = await phone.run(() => band.sounds)
  const clunks = sounds.filter(it => it.isClunk && it.hump > from && it.hump <= from + 3)
  assert.deepEqual(clunks.map(it => it.hump), [from + 1, from + 2, from + 3])
}

// Six humps take four seconds. One clunk peaks at a third of full scale.
async function holdInFromTheStart(phone) {
  await touch(phone, "touchStart", inButton)
  await phone.until(() => humps() >= 6)
  assert.equal(await phone.run(() => band.context.state), "suspended")
  await touch(phone, "touchEnd")
  await expectClunksAtTheirHumps(phone)
  const peak = await phone.run(() => band.peak)
  assert.ok(peak < 0.6, `the missed sounds played together, and peaked at ${peak}`)
}

await withChromium(async open => {
  for (const check of [holdInFromTheStart]) {
    console.log(check.name)
    const phone = await open("/?ring=412", 390, 664, eavesdrop)
    await check(phone)
    await phone.close()
  }
})
