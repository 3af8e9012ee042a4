#!/usr/bin/env node
// Drives the built page in Chromium, and checks what Web Audio is given. A page test can't see
// past the Speaker port.
import assert from "node:assert/strict"
import { readFile } from "node:fs/promises"
import { test } from "node:test"
import { withSite } from "./support/chromium.mjs"

// On these rails, several of this train's axles land together and the rest are 4 feet apart.
const busy = {
  address: "/?ride=quarry-60-diner-tanker-diner-diner-diner",
  rail: 32,
  seat: 60,
  axles: [
    ["engine", [8, 32]],
    ["diner", [48, 52, 56, 76, 80, 84]],
    ["tanker", [96, 108, 120]],
    ["diner", [132, 136, 140, 160, 164, 168]],
    ["diner", [184, 188, 192, 212, 216, 220]],
    ["diner", [236, 240, 244, 264, 268, 272]],
  ].flatMap(([vehicle, offsets]) => offsets.map((offset) => ({ vehicle, offset }))),
}

const lagSeconds = 0.1

// At full throttle, the train gains 24 miles an hour each second until it's doing 64.
const pull = (24 * 5280) / 3600
const topSpeed = (64 * 5280) / 3600

function secondsToGo(feet) {
  const runUp = topSpeed ** 2 / (2 * pull)
  return feet < runUp ? Math.sqrt((2 * feet) / pull) : (feet + runUp) / topSpeed
}

// Each time that an axle meets a joint, in the first seconds of a ride at full throttle.
function crossings({ axles, rail }, seconds) {
  const found = []
  for (let foot = 1; secondsToGo(foot) <= seconds; foot++) {
    const landing = axles.filter(({ offset }) => (foot - offset) % rail === 0)
    found.push(...landing.map((axle) => ({ ...axle, time: secondsToGo(foot) })))
  }

  return found
}

function assertNear(actual, expected, tolerance, what) {
  assert.ok(Math.abs(actual - expected) <= tolerance, `${what} is ${actual}, and not ${expected}`)
}

const preload = await readFile(new URL("support/studio.js", import.meta.url), "utf8")

await withSite(process.env.SITE, preload, async (visit) => {
  for (const frameMs of [16, 100]) {
    await test(`each clack has its time, voice, volume and side, at ${frameMs} ms a frame`, async () => {
      const sounds = await visit(busy.address, async (frameMs) => {
        await studio.keyDown("Digit8")
        await studio.wait(4000, frameMs)
        return studio.sounds()
      }, frameMs)

      const due = crossings(busy, 4)
      const voices = [...new Set(due.map(({ vehicle }) => vehicle))]
      assert.equal(sounds.length, due.length)
      for (const [i, sound] of sounds.entries()) {
        const feet = due[i].offset - busy.seat
        assert.equal(voices[sound.voice], due[i].vehicle)
        assertNear(sound.time, due[i].time + lagSeconds, 0.001, `clack ${i}'s time`)
        assertNear(sound.gain, (0.44 * 32) / (32 + Math.abs(feet)), 0.0001, `clack ${i}'s gain`)
        assertNear(sound.pan, feet / (64 + Math.abs(feet)), 0.0001, `clack ${i}'s pan`)
      }
    })
  }

  for (const stallMs of [120, 149, 1000]) {
    await test(`stalls of ${stallMs} ms neither drop clacks nor bunch them`, async () => {
      const sounds = await visit(busy.address, async (stallMs) => {
        await studio.keyDown("Digit8")
        await studio.wait(3000)
        for (let stalls = 0; stalls < 10; stalls++) await studio.wait(stallMs, stallMs)
        return studio.sounds()
      }, stallMs)

      // The train rides for a tenth of a second in each stall.
      const due = crossings(busy, 4)
      assert.equal(sounds.length, due.length)
      for (let i = 1; i < due.length; i++) {
        const gap = sounds[i].time - sounds[i - 1].time
        const dueGap = due[i].time - due[i - 1].time
        assert.ok(gap > dueGap - 0.001, `clack ${i} comes after ${gap} s, and not ${dueGap}`)
      }
    })
  }
})
