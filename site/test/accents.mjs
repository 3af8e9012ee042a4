#!/usr/bin/env node
// Drives the built page in Chromium, and checks that an accent rings the bell. A page test only
// sees that the speaker was asked for one. How loud it is belongs to loudness.mjs.
import assert from "node:assert/strict"
import { test } from "node:test"
import { largestLink, rendered, withPage } from "./support/page.mjs"

const placings = (sounds) => sounds.map(({ time, gain, pan }) => ({ time, gain, pan }))
const voices = (sounds) => sounds.map(({ voice }) => voice)

await withPage(async ({ visit, ride }) => {
  await test("each downbeat has the bell's voice, and nothing else is changed", async () => {
    const [off, on, offAgain] = [
      await ride("coast-44-boxcar", { flips: 0, notch: 8, ms: 3300 }),
      await ride("coast-44-boxcar", { flips: 1, notch: 8, ms: 3300 }),
      await ride("coast-44-boxcar", { flips: 2, notch: 8, ms: 3300 }),
    ]

    // The boxcar's front axle has the fourth clack of every four.
    assert.equal(off.length, 12)
    assert.deepEqual(placings(on), placings(off))
    assert.deepEqual(voices(on), voices(off).map((voice, i) => (i % 4 === 3 ? on[3].voice : voice)))
    assert.ok(!voices(off).includes(on[3].voice))
    assert.deepEqual(offAgain, off)
  })

  await test("the switch makes no sound of its own", async () => {
    assert.deepEqual(await ride("prairie-20-boxcar", { flips: 3, notch: 0, ms: 1000 }), [])
  })

  await test("the largest tune has a bell for each bar of its lap, and keeps its beat", async () => {
    // The nose has gone 3,113 feet, which is just past the second lap's first clack.
    const off = await ride(largestLink, { flips: 0, notch: 8, ms: 34_500 })
    const on = await ride(largestLink, { flips: 1, notch: 8, ms: 34_500 })
    assert.deepEqual(placings(on), placings(off))
    assert.equal(on.filter(({ voice }, i) => voice !== off[i].voice).length, 64 + 1)
  })

  // In the first two the downbeat is far from the seat. In the others, five axles near the seat land
  // together, which is as loud as clacks get. Each ride is a bar long, and has its downbeat at the
  // moment with this index.
  for (const [link, ms, downbeat] of [
    ["coast-80-boxcar", 5500, 2],
    ["prairie-300-diner-diner-diner-diner-diner", 4300, 1],
    ["quarry-128-caboose-caboose-caboose-caboose-caboose", 3000, 1],
    ["quarry-132-tanker-tanker-tanker-tanker-tanker", 3000, 1],
    ["forest-156-diner-ore-diner-ore-diner", 3300, 7],
  ]) {
    await test(`the bell's pitch is 20 dB stronger at the accent than in the rest of its bar, in ${link}`, async () => {
      const bells = (await ride(link, { flips: 1, notch: 1, ms }, rendered)).map(({ bell }) => bell)
      const [accent] = bells.splice(downbeat, 1)
      assert.ok(bells.length >= 2)
      assert.ok(accent - Math.max(...bells) >= 20, `it's ${accent} dB, among ${bells}`)
    })
  }

  await test("an accent on five near axles doesn't clip at full speed, with the horn over it", async () => {
    const peak = await visit("/?ride=quarry-128-caboose-caboose-caboose-caboose-caboose", async () => {
      await studio.tap("[role=switch]")
      await studio.keyDown("Digit8")
      await studio.keyDown("KeyH")
      await studio.wait(4000, 100)
      return (await studio.record()).peak(0, 5)
    })

    assert.ok(0.5 < peak && peak < 1, `the peak is ${peak}`)
  })
})
