#!/usr/bin/env node
// Drives the built page in Chromium, and checks that nearer axles are louder, whatever their
// vehicles are and whether or not they're accented.
import assert from "node:assert/strict"
import { test } from "node:test"
import { crossings, lagSeconds, secondsToGo } from "./support/model.mjs"
import { rendered, weighed, withPage } from "./support/page.mjs"

// Links to rides that are the same on every run. Their seats go from the nose to the tail.
function drawLinks(count) {
  let state = 1
  const oneOf = (...choices) => choices[(state = (state * 48_271) % 2_147_483_647) % choices.length]
  const section = () => oneOf("quarry", "forest", "prairie", "coast", "summit") + oneOf(1, 2, 3)
  const car = () => oneOf("tanker", "boxcar", "ore", "caboose", "logs", "hopper", "coach", "diner")
  return Array.from({ length: count }, (_, i) =>
    [`${section()}.${section()}`, i * 35, ...Array.from({ length: 5 }, car)].join("-"))
}

await withPage(async ({ visit, ride }) => {
  await test("the nearer of two axles has the stronger strike", async () => {
    // The seat is over the first of the engine's two axles, and they clack in turn.
    const strikes = await ride("prairie-8", { ms: 3000, frameMs: 20 }, async (sounds) => {
      const tape = await studio.record()
      return sounds.map(({ time }) => tape.peak(time, time + 0.02))
    })

    assert.equal(strikes.length, 7)
    for (const i of [1, 3, 5]) assert.ok(strikes[i] < 0.8 * strikes[i - 1], `clack ${i} is too loud`)
  })

  await test("the axle under the seat is the loudest, though the tanker's is 12 feet away", async () => {
    const due = crossings({ rail: 48, axles: [8, 32, 44, 56, 68].map((offset) => ({ offset })) }, 1.68)
    const sounds = await ride("prairie-32-tanker", { ms: 1680, frameMs: 20 }, weighed)
    const decibels = sounds.map((sound) => sound.decibels)

    assert.equal(decibels.length, 5)
    const [underSeat] = decibels.splice(due.findIndex(({ offset }) => offset === 32), 1)
    const lead = underSeat - Math.max(...decibels)
    assert.ok(lead >= 1.5, `it leads by ${lead} dB`)
  })

  await test("from a seat over its axle, each kind of vehicle is within 1 dB of the others", async () => {
    // On these rails and at this speed, no other clack overlaps that of a vehicle's first axle.
    const setups = ["8", "44-tanker", "48-boxcar", "44-ore", "48-caboose", "50-logs", "48-hopper", "50-coach", "48-diner"]
    const decibels = []
    for (const setup of setups) {
      decibels.push(await visit(`/?ride=summit-${setup}`, async (time) => {
        await studio.keyDown("Digit1")
        await studio.wait(5000, 100)
        return (await studio.record()).loudness(time, time + 0.2)
      }, secondsToGo(parseInt(setup), 1) + lagSeconds))
    }

    const span = Math.max(...decibels) - Math.min(...decibels)
    assert.ok(span <= 1, `they span ${span} dB: ${decibels}`)
  })

  await test("a far downbeat is the quietest clack of its bar, and as loud as with the switch off", async () => {
    // The clacks come after 8, 24, 32, 48, 56, 72, 80 and 96 feet.
    const [off, on] = [
      (await ride("prairie-72-boxcar", { flips: 0, notch: 1, ms: 8600 }, rendered)).map(({ decibels }) => decibels),
      (await ride("prairie-72-boxcar", { flips: 1, notch: 1, ms: 8600 }, rendered)).map(({ decibels }) => decibels),
    ]

    assert.equal(on.length, 8)
    for (const first of [0, 4]) {
      const bar = on.slice(first, first + 4)
      assert.ok(Math.abs(on[first] - off[first]) <= 1, `it's ${on[first]} dB, and not ${off[first]}`)
      assert.deepEqual([Math.min(...bar), Math.max(...bar)], [bar[0], bar[1]])
    }
  })

  await test("an accent is louder than another clack just if it's nearer, and keeps its tone", async () => {
    // The clacks come after 8, 32 and 48 feet.
    const [, nearClack, farAccent] = await ride("coast-31-boxcar", { flips: 1, notch: 1, ms: 4500 }, rendered)
    const [, farClack, nearAccent] = await ride("coast-48-boxcar", { flips: 1, notch: 1, ms: 4500 }, rendered)
    assert.ok(farAccent.decibels < nearClack.decibels, `${farAccent.decibels} dB drowns ${nearClack.decibels}`)
    assert.ok(nearAccent.decibels > farClack.decibels, `${farClack.decibels} dB drowns ${nearAccent.decibels}`)

    // The left channel has a little less of the accent that's off to the right.
    const tone = ({ bell, decibels }) => bell - decibels
    assert.ok(Math.abs(tone(farAccent) - tone(nearAccent)) < 2, `${tone(farAccent)} and ${tone(nearAccent)}`)
    for (const clack of [nearClack, farClack]) assert.ok(tone(farAccent) - tone(clack) > 20)
  })

  for (const link of drawLinks(8)) {
    await test(`nearer axles are louder, and an accent changes only a clack's tone, in ${link}`, async () => {
      const off = await ride(link, { flips: 0, notch: 8, ms: 3500 }, weighed)
      const on = await ride(link, { flips: 1, notch: 8, ms: 3500 }, weighed)
      assert.equal(on.length, off.length)
      assert.ok(on.some(({ voice }) => off.every((plain) => plain.voice !== voice)), "there's no accent")
      for (const [i, { decibels }] of on.entries()) {
        assert.ok(Math.abs(decibels - off[i].decibels) <= 1, `clack ${i} is ${decibels} dB, and not ${off[i].decibels}`)
      }

      for (const clacks of [off, on]) {
        // Each axle has its own side, so two sounds there at once would add up to one louder clack.
        assert.equal(new Set(clacks.map(({ time, pan }) => `${time} ${pan}`)).size, clacks.length)

        // The further an axle is from the seat, the further it is to one side.
        for (const near of clacks) {
          for (const far of clacks.filter(({ pan }) => Math.abs(pan) > Math.abs(near.pan))) {
            assert.ok(near.decibels > far.decibels, `${far.decibels} dB is further off than ${near.decibels}`)
          }
        }
      }
    })
  }
})
