#!/usr/bin/env node
// Listens to the band, in a browser that allows no sound until a finger has lifted or a key is hit.
import assert from "node:assert/strict"
import { setTimeout as sleep } from "node:timers/promises"
import { withChromium } from "./chromium.mjs"

// Runs in the page. It meters all that reaches the speaker, and notes the hump of each sound.
function eavesdrop() {
  const band = (window.band = { context: null, peak: 0, sounds: [], isOnCall: false })
  window.humps = () => Number(document.querySelector("#humps").textContent)
  window.AudioContext = class extends AudioContext {
    constructor() {
      super()
      band.context = this
      const speaker = new GainNode(this)
      speaker.connect(this.destination)
      Object.defineProperty(this, "destination", { value: speaker })

      // A meter remembers its last samples for as long as the sound is stopped.
      let meter
      band.forget = () => {
        meter = speaker.connect(new AnalyserNode(this, { fftSize: 8192 }))
        band.peak = 0
      }

      band.forget()
      const samples = new Float32Array(8192)
      setInterval(() => {
        meter.getFloatTimeDomainData(samples)
        band.peak = Math.max(band.peak, ...samples)
      }, 20)
    }

    resume() {
      if (band.isOnCall) return Promise.reject(new DOMException("busy", "InvalidStateError"))
      return super.resume()
    }
  }

  const start = OscillatorNode.prototype.start
  OscillatorNode.prototype.start = function (when) {
    start.call(this, when)
    if (this.context.state !== "running") return

    // The scoreboard is redrawn just after the band has played.
    setTimeout(() => band.sounds.push({ hump: humps(), isClunk: this.type === "square" }))
  }
}

const inButton = { x: 50, y: 600 }
const touch = (phone, type, ...touchPoints) =>
  phone.send("Input.dispatchTouchEvent", { type, touchPoints })

async function tap(phone, selector) {
  const measure = it => document.querySelector(it).getBoundingClientRect().toJSON()
  const box = await phone.run(measure, selector)
  await touch(phone, "touchStart", { x: box.x + box.width / 2, y: box.y + box.height / 2 })
  await touch(phone, "touchEnd")
}

async function pressLeft(phone) {
  const key = { key: "ArrowLeft", code: "ArrowLeft", windowsVirtualKeyCode: 37 }
  await phone.send("Input.dispatchKeyEvent", { type: "keyDown", ...key })
  await phone.send("Input.dispatchKeyEvent", { type: "keyUp", ...key })
}

// Listens to the next three humps of a ride that's far out of step.
async function expectClunksAtTheirHumps(phone) {
  await phone.until(() => band.context.state === "running")
  const from = await phone.run(() => humps())
  await phone.until(last => humps() > last && band.peak > 0, from + 3)
  const sounds = await phone.run(() => band.sounds)
  const clunks = sounds.filter(it => it.isClunk && it.hump > from && it.hump <= from + 3)
  assert.deepEqual(clunks.map(it => it.hump), [from + 1, from + 2, from + 3])
}

// Six humps take four seconds. One clunk peaks at a third of full scale.
async function holdInFromTheStart(phone) {
  await touch(phone, "touchStart", inButton)
  await phone.until(() => humps() >= 6)
  assert.equal(await phone.run(() => band.context.state), "suspended")
  await touch(phone, "touchEnd")
  await expectClunksAtTheirHumps(phone)
  const peak = await phone.run(() => band.peak)
  assert.ok(peak < 0.6, `the missed sounds played together, and peaked at ${peak}`)
}

const soundsFromTheFirstHump = begin => async phone => {
  await begin(phone)
  await phone.until(() => humps() >= 3 && band.peak > 0)
  const heardAt = await phone.run(() => band.sounds.map(it => it.hump))
  assert.deepEqual([...new Set(heardAt)].slice(0, 2), [1, 2])
}

// The browser stops the sound in the middle of a beat, as a phone call would, and the ride goes on
// for a while. It's then paused, so whatever is heard as the sound comes back is late.
const playsNothingLate = comeBack => async phone => {
  await tap(phone, ".primary")
  await phone.until(() => band.sounds.length > 0)
  await phone.run(() => {
    band.isOnCall = true
    return band.context.suspend()
  })

  await phone.until(() => humps() >= 6)
  await phone.run(() => {
    document.querySelector("[aria-label=Pause]").click()
    band.isOnCall = false
    band.forget()
  })

  await comeBack(phone)
  await phone.until(() => band.context.state === "running")
  await sleep(1000)
  assert.equal(await phone.run(() => band.peak), 0, "a sound was played after its moment")

  await tap(phone, ".primary")
  await expectClunksAtTheirHumps(phone)
}

const checks = {
  "holding In from the start": holdInFromTheStart,
  "starting by Ride!": soundsFromTheFirstHump(phone => tap(phone, ".primary")),
  "starting by a key": soundsFromTheFirstHump(pressLeft),
  "sound back by itself": playsNothingLate(phone => phone.run(() => band.context.resume())),
  "sound back at a tap": playsNothingLate(phone => tap(phone, ".gauge")),
  "sound back at a key": playsNothingLate(pressLeft),
}

await withChromium(async open => {
  for (const [title, check] of Object.entries(checks)) {
    const phone = await open("/?ring=412", 390, 664, eavesdrop)
    await check(phone).catch(error => {
      console.error(`${title}: ${error.message}`)
      process.exitCode = 1
    })

    await phone.close()
  }
})
