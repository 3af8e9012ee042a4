#!/usr/bin/env node
// Drives the built page in Chromium, and checks how an accent sounds. A page test only sees that
// the speaker was asked for one.
import assert from "node:assert/strict"
import { test } from "node:test"
import { largestLink, rendered, weighed, withPage } from "./support/page.mjs"

// Links to rides that are the same on every run. Their seats go from the nose to the tail.
function drawLinks(count) {
  let state = 1
  const oneOf = (...choices) => choices[(state = (state * 48_271) % 2_147_483_647) % choices.length]
  const section = () => oneOf("quarry", "forest", "prairie", "coast", "summit") + oneOf(1, 2, 3)
  const car = () => oneOf("tanker", "boxcar", "ore", "caboose", "logs", "hopper", "coach", "diner")
  return Array.from({ length: count }, (_, i) =>
    [`${section()}.${section()}`, i * 35, ...Array.from({ length: 5 }, car)].join("-"))
}

const placings = (sounds) => sounds.map(({ time, gain, pan }) => ({ time, gain, pan }))
const voices = (sounds) => sounds.map(({ voice }) => voice)

await withPage(async ({ visit, ride }) => {
  await test("each downbeat has the bell's voice, and nothing else is changed", async () => {
    const [off, on, offAgain] = [
      await ride("coast-44-boxcar", { flips: 0, notch: 8, ms: 3300 }),
      await ride("coast-44-boxcar", { flips: 1, notch: 8, ms: 3300 }),
      await ride("coast-44-boxcar", { flips: 2, notch: 8, ms: 3300 }),
    ]

    // The boxcar's front axle has the fourth clack of every four.
    assert.equal(off.length, 12)
    assert.deepEqual(placings(on), placings(off))
    assert.deepEqual(voices(on), voices(off).map((voice, i) => (i % 4 === 3 ? on[3].voice : voice)))
    assert.ok(!voices(off).includes(on[3].voice))
    assert.deepEqual(offAgain, off)
  })

  await test("the switch makes no sound of its own", async () => {
    assert.deepEqual(await ride("prairie-20-boxcar", { flips: 3, notch: 0, ms: 1000 }), [])
  })

  await test("the largest tune has a bell for each bar of its lap, and keeps its beat", async () => {
    // The nose has gone 3,113 feet, which is just past the second lap's first clack.
    const off = await ride(largestLink, { flips: 0, notch: 8, ms: 34_500 })
    const on = await ride(largestLink, { flips: 1, notch: 8, ms: 34_500 })
    assert.deepEqual(placings(on), placings(off))
    assert.equal(on.filter(({ voice }, i) => voice !== off[i].voice).length, 64 + 1)
  })

  await test("a far downbeat is the quietest clack of its bar, and as loud as with the switch off", async () => {
    // The clacks come after 8, 24, 32, 48, 56, 72, 80 and 96 feet.
    const [off, on] = [
      (await ride("prairie-72-boxcar", { flips: 0, notch: 1, ms: 8600 }, rendered)).map(({ decibels }) => decibels),
      (await ride("prairie-72-boxcar", { flips: 1, notch: 1, ms: 8600 }, rendered)).map(({ decibels }) => decibels),
    ]

    assert.equal(on.length, 8)
    for (const first of [0, 4]) {
      const bar = on.slice(first, first + 4)
      assert.ok(Math.abs(on[first] - off[first]) <= 1, `it's ${on[first]} dB, and not ${off[first]}`)
      assert.deepEqual([Math.min(...bar), Math.max(...bar)], [bar[0], bar[1]])
    }
  })

  await test("an accent is louder than another clack just if it's nearer, and keeps its tone", async () => {
    // The clacks come after 8, 32 and 48 feet.
    const [, nearClack, farAccent] = await ride("coast-31-boxcar", { flips: 1, notch: 1, ms: 4500 }, rendered)
    const [, farClack, nearAccent] = await ride("coast-48-boxcar", { flips: 1, notch: 1, ms: 4500 }, rendered)
    assert.ok(farAccent.decibels < nearClack.decibels, `${farAccent.decibels} dB drowns ${nearClack.decibels}`)
    assert.ok(nearAccent.decibels > farClack.decibels, `${farClack.decibels} dB drowns ${nearAccent.decibels}`)

    // The left channel has a little less of the accent that's off to the right.
    const tone = ({ bell, decibels }) => bell - decibels
    assert.ok(Math.abs(tone(farAccent) - tone(nearAccent)) < 2, `${tone(farAccent)} and ${tone(nearAccent)}`)
    for (const clack of [nearClack, farClack]) assert.ok(tone(farAccent) - tone(clack) > 20)
  })

  for (const link of drawLinks(8)) {
    await test(`nearer axles are louder, and an accent changes only a clack's tone, in ${link}`, async () => {
      const off = await ride(link, { flips: 0, notch: 8, ms: 3500 }, weighed)
      const on = await ride(link, { flips: 1, notch: 8, ms: 3500 }, weighed)
      assert.equal(on.length, off.length)
      assert.ok(on.some(({ voice }) => !voices(off).includes(voice)), "there's no accent")
      for (const [i, { decibels }] of on.entries()) {
        assert.ok(Math.abs(decibels - off[i].decibels) <= 1, `clack ${i} is ${decibels} dB, and not ${off[i].decibels}`)
      }

      // The further an axle is from the seat, the further it is to one side.
      for (const clacks of [off, on]) {
        assert.equal(new Set(clacks.map(({ time, pan }) => `${time} ${pan}`)).size, clacks.length, "a clack is two sounds")
        for (const near of clacks) {
          for (const far of clacks.filter(({ pan }) => Math.abs(pan) > Math.abs(near.pan))) {
            assert.ok(near.decibels > far.decibels, `${far.decibels} dB is further off than ${near.decibels}`)
          }
        }
      }
    })
  }

  // In the first two the downbeat is far from the seat. In the others, five axles near the seat land
  // together, which is as loud as clacks get. Each ride is a bar long, and has its downbeat at the
  // moment with this index.
  for (const [link, ms, downbeat] of [
    ["coast-80-boxcar", 5500, 2],
    ["prairie-300-diner-diner-diner-diner-diner", 4300, 1],
    ["quarry-128-caboose-caboose-caboose-caboose-caboose", 3000, 1],
    ["quarry-132-tanker-tanker-tanker-tanker-tanker", 3000, 1],
    ["forest-156-diner-ore-diner-ore-diner", 3300, 7],
  ]) {
    await test(`the bell's pitch is 20 dB stronger at the accent than in the rest of its bar, in ${link}`, async () => {
      const bells = (await ride(link, { flips: 1, notch: 1, ms }, rendered)).map(({ bell }) => bell)
      const [accent] = bells.splice(downbeat, 1)
      assert.ok(bells.length >= 2)
      assert.ok(accent - Math.max(...bells) >= 20, `it's ${accent} dB, among ${bells}`)
    })
  }

  await test("an accent on five near axles doesn't clip at full speed, with the horn over it", async () => {
    const peak = await visit("/?ride=quarry-128-caboose-caboose-caboose-caboose-caboose", async () => {
      await studio.tap("[role=switch]")
      await studio.keyDown("Digit8")
      await studio.keyDown("KeyH")
      await studio.wait(4000, 100)
      return (await studio.record()).peak(0, 5)
    })

    assert.ok(0.5 < peak && peak < 1, `the peak is ${peak}`)
  })
})
