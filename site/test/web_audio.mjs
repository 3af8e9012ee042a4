#!/usr/bin/env node
// Drives the built page in Chromium, and checks what Web Audio is given. A page test can't see
// past the Speaker port. Which clacks are louder belongs to loudness.mjs.
import assert from "node:assert/strict"
import { test } from "node:test"
import { crossings, lagSeconds, secondsToGo } from "./support/model.mjs"
import { largestLink, withPage } from "./support/page.mjs"

// On these rails, several of this train's axles land together and the rest are 4 feet apart.
const busy = {
  link: "quarry-60-diner-tanker-diner-diner-diner",
  rail: 32,
  seat: 60,
  axles: [
    ["engine", [8, 32]],
    ["diner", [48, 52, 56, 76, 80, 84]],
    ["tanker", [96, 108, 120]],
    ["diner", [132, 136, 140, 160, 164, 168]],
    ["diner", [184, 188, 192, 212, 216, 220]],
    ["diner", [236, 240, 244, 264, 268, 272]],
  ].flatMap(([vehicle, offsets]) => offsets.map((offset) => ({ vehicle, offset }))),
}

// The rails and the axles of `largestLink`.
const largest = {
  rails: [72, 32, 64, 36, 72, 32, 48, 32].flatMap((rail) => Array(8).fill(rail)),
  offsets: [8, 32, ...[40, 92, 144, 196, 248].flatMap((front) => [8, 12, 16, 36, 40, 44].map((at) => front + at))],
}

const silence = 0.001

// Numbers the values in the order in which they first appear.
function numbered(values) {
  const distinct = [...new Set(values)]
  return values.map((value) => distinct.indexOf(value))
}

function assertNear(actual, expected, tolerance, what) {
  assert.ok(Math.abs(actual - expected) <= tolerance, `${what} is ${actual}, and not ${expected}`)
}

await withPage(async ({ visit, ride }) => {
  for (const frameMs of [16, 100]) {
    await test(`each clack has its time, voice, volume and side, at ${frameMs} ms a frame`, async () => {
      const sounds = await ride(busy.link, { ms: 4000, frameMs })
      const due = crossings(busy, 4)
      assert.equal(sounds.length, due.length)
      assert.deepEqual(numbered(sounds.map(({ voice }) => voice)), numbered(due.map(({ vehicle }) => vehicle)))
      for (const [i, sound] of sounds.entries()) {
        const feet = due[i].offset - busy.seat
        assertNear(sound.time, due[i].time + lagSeconds, 0.001, `clack ${i}'s time`)
        assertNear(sound.gain, (0.44 * 32) / (32 + Math.abs(feet)), 0.0001, `clack ${i}'s gain`)
        assertNear(sound.pan, feet / (64 + Math.abs(feet)), 0.0001, `clack ${i}'s pan`)
      }
    })
  }

  await test("the largest tune keeps its beat through a whole lap, and into the next", async () => {
    const lap = 3104
    const joints = largest.rails.map((_, i) => largest.rails.slice(0, i).reduce((sum, rail) => sum + rail, 0))
    const due = [-lap, 0, lap]
      .flatMap((start) => joints.flatMap((joint) => largest.offsets.map((offset) => start + joint + offset)))
      .filter((foot) => foot > 0 && secondsToGo(foot) <= 36)
      .sort((a, b) => a - b)
    const sounds = await ride(largestLink, { ms: 36_000 })

    assert.equal(due.filter((foot) => foot <= lap).length, 2048)
    assert.equal(sounds.length, due.length)
    for (const [i, { time }] of sounds.entries()) {
      assertNear(time, secondsToGo(due[i]) + lagSeconds, 0.001, `clack ${i}'s time`)
    }
  })

  for (const stallMs of [120, 149, 1000]) {
    await test(`stalls of ${stallMs} ms neither drop clacks nor bunch them`, async () => {
      const sounds = await visit(`/?ride=${busy.link}`, async (stallMs) => {
        await studio.keyDown("Digit8")
        await studio.wait(3000)
        for (let stalls = 0; stalls < 10; stalls++) await studio.wait(stallMs, stallMs)
        return studio.sounds()
      }, stallMs)

      // The train rides for a tenth of a second in each stall.
      const due = crossings(busy, 4)
      assert.equal(sounds.length, due.length)
      for (let i = 1; i < due.length; i++) {
        const gap = sounds[i].time - sounds[i - 1].time
        const dueGap = due[i].time - due[i - 1].time
        assert.ok(gap > dueGap - 0.001, `clack ${i} comes after ${gap} s, and not ${dueGap}`)
      }
    })
  }

  for (const stepMs of [23, 81, 171]) {
    await test(`an audio clock that's read in steps of ${stepMs} ms doesn't shake the beat`, async () => {
      const sounds = await visit(`/?ride=${busy.link}`, async (stepMs) => {
        studio.coarsenAudioClock(stepMs)
        await studio.keyDown("Digit8")
        await studio.wait(4000)
        return studio.sounds()
      }, stepMs)

      const due = crossings(busy, 4)
      assert.equal(sounds.length, due.length)
      for (const [i, { time }] of sounds.entries()) {
        assertNear(time - sounds[0].time, due[i].time - due[0].time, 0.001, `clack ${i}'s time`)
      }
    })
  }

  await test("an audio clock that sticks neither piles clacks up nor drops them", async () => {
    const sounds = await visit(`/?ride=${busy.link}`, async () => {
      await studio.keyDown("Digit8")
      await studio.wait(3000)
      studio.setAudioStalled(true)
      await studio.wait(1500)
      studio.setAudioStalled(false)
      await studio.wait(1000)
      return studio.sounds()
    })

    const due = crossings(busy, 6)
    for (const [i, { time }] of sounds.entries()) {
      assertNear(time, due[i].time + lagSeconds, 0.001, `clack ${i}'s time`)
    }

    // The audio clock has run for 4 seconds, and the sound mustn't be left far behind the controls.
    assert.ok(sounds.length >= crossings(busy, 4).length, `there are only ${sounds.length} clacks`)
    assert.ok(sounds.at(-1).time <= 4 + lagSeconds + 0.05, "the train has run ahead of its sound")
  })

  for (const refusal of ["never answers", "rejects"]) {
    await test(`the train waits for a tap, while the browser ${refusal} a request for sound`, async () => {
      const seen = await visit("/?ride=prairie-20-boxcar", async (refusal) => {
        const start = studio.dashboard()
        studio.refuseAudio(refusal)
        await studio.keyDown("Digit4")
        await studio.wait(3000)
        const waiting = studio.dashboard()
        studio.refuseAudio(null)
        await studio.tap("h1")
        await studio.wait(1800)
        return { start, waiting, after: studio.dashboard(), sounds: studio.sounds() }
      }, refusal)

      const notices = ["Tap or press a key for sound"]
      assert.deepEqual(seen.waiting, { notch: "4", speed: "0", rails: seen.start.rails, notices })
      assert.deepEqual(seen.after.notices, [])
      assert.deepEqual(numbered(seen.sounds.map(({ voice }) => voice)), [0, 1, 0, 1])
      for (const [i, feet] of [8, 24, 32, 48].entries()) {
        assertNear(seen.sounds[i].time, secondsToGo(feet, 4) + lagSeconds, 0.001, `clack ${i}'s time`)
      }
    })
  }

  await test("a ride whose sound is stopped and restarted has the clacks of any other", async () => {
    const stopFor = (stoppedMs) => visit(`/?ride=${busy.link}`, async (stoppedMs) => {
      await studio.keyDown("Digit8")
      await studio.wait(3000)
      if (stoppedMs > 0) studio.interruptAudio()
      await studio.wait(stoppedMs)
      await studio.keyDown("KeyZ")
      await studio.wait(1000)
      return studio.sounds()
    }, stoppedMs)

    const stopped = await stopFor(2000)
    assert.equal(stopped.length, crossings(busy, 4).length)
    assert.deepEqual(stopped, await stopFor(0))
  })

  await test("with no Web Audio the train rides in silence, and the page says why", async () => {
    const { speed, notices } = await visit("/#no-web-audio", async () => {
      await studio.tap(".start")
      await studio.wait(2000)
      return studio.dashboard()
    })

    assert.deepEqual({ speed, notices }, { speed: "24", notices: ["This browser can't play sound"] })
  })

  await test("the sound has a strike at each clack, and no other", async () => {
    const due = crossings({ rail: 48, axles: [{ offset: 8 }, { offset: 32 }] }, 3)
    const heard = await visit("/?ride=prairie-8", async (times) => {
      await studio.keyDown("Digit8")
      await studio.wait(3000)
      const tape = await studio.record()
      return times.map((time, i) => ({
        before: tape.peak(i === 0 ? 0 : times[i - 1] + 0.21, time),
        strike: tape.peak(time, time + 0.02),
      }))
    }, due.map(({ time }) => time + lagSeconds))

    assert.equal(heard.length, 7)
    for (const [i, { before, strike }] of heard.entries()) {
      assert.ok(before < silence && strike > 0.1, `clack ${i} rises from ${before} to ${strike}`)
    }
  })

  const chimes = { KeyA: 311.1, KeyS: 370, KeyD: 415.3, KeyF: 493.9, KeyG: 622.3 }
  for (const code of [...Object.keys(chimes), "KeyH"]) {
    await test(`${code} sounds its own pitches, until it's let go`, async () => {
      const heard = await visit("/", async (code, pitches) => {
        await studio.keyDown(code)
        await studio.wait(1000)
        await studio.keyUp(code)
        const tape = await studio.record()

        // A chime's reeds beat, so it's faint at some moments.
        const isHeard = (hertz) =>
          [0.5, 0.6, 0.7, 0.8].some((from) => tape.strength(hertz, from, from + 0.2) > 0.03)
        return { pitches: pitches.filter(isHeard), after: tape.peak(1.5, 10) }
      }, code, Object.values(chimes))

      assert.deepEqual(heard.pitches, code === "KeyH" ? Object.values(chimes) : [chimes[code]])
      assert.ok(heard.after < silence)
    })
  }

  await test("the brake hisses as it's pressed", async () => {
    const peaks = await visit("/", async () => {
      await studio.keyDown("Digit0")
      await studio.wait(500)
      await studio.keyDown("KeyB")
      const tape = await studio.record()
      return [tape.peak(0, 0.5), tape.peak(0.5, 0.55), tape.peak(1.1, 10)]
    })

    assert.ok(peaks[0] < silence && peaks[1] > 0.05 && peaks[2] < silence, `${peaks}`)
  })

  await test("a busy train at full speed doesn't clip, with the horn over it", async () => {
    const peak = await visit(`/?ride=${busy.link}`, async () => {
      await studio.keyDown("Digit8")
      await studio.keyDown("KeyH")
      await studio.wait(4000)
      return (await studio.record()).peak(0, 5)
    })

    assert.ok(0.5 < peak && peak < 1, `the peak is ${peak}`)
  })
})
