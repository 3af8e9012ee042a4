// Opens the built page with studio.js in it.
import { readFile } from "node:fs/promises"
import { withSite } from "./chromium.mjs"

// The longest train on a route of as many rails as there can be.
export const largestLink = "summit8.quarry8.coast8.forest8.summit8.quarry8.prairie8.quarry8-150-diner-diner-diner-diner-diner"

// Runs in the tab. It flips the accent's switch this many times, and rides in one notch.
async function drive({ flips = 0, notch = 8, ms, frameMs = 100 }, report) {
  for (let done = 0; done < flips; done++) await studio.tap("[role=switch]")
  await studio.keyDown(`Digit${notch}`)
  await studio.wait(ms, frameMs)
  return report(studio.sounds())
}

// A report of each sound, with its A-weighted energy.
export const weighed = (sounds) => sounds.map((sound) => ({ ...sound, decibels: studio.decibels(sound) }))

// A report of what Chromium renders at each moment that has a sound, for a ride so slow that they
// don't overlap. `bell` is the strength of the bell's pitch once the strike itself has died away.
export async function rendered(sounds) {
  const tape = await studio.record()
  return [...new Set(sounds.map(({ time }) => time))].map((time) => ({
    decibels: tape.loudness(time, time + 0.2),
    bell: 20 * Math.log10(tape.strength(1975.5, time + 0.05, time + 0.15)),
  }))
}

// Calls `use({ visit, ride })`. `visit` is as in chromium.mjs. `ride(link, how, report)` drives as
// `how` says, and gives the ride's sounds, or what `report` makes of them in the tab.
export async function withPage(use) {
  const preload = await readFile(new URL("studio.js", import.meta.url), "utf8")
  await withSite(process.env.SITE, preload, (visit) => {
    const ride = (link, how, report = (sounds) => sounds) => visit(`/?ride=${link}`, drive, how, report)
    return use({ visit, ride })
  })
}
