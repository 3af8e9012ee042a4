#!/usr/bin/env node
// Presses the keys of other keyboards in the built page. A page test has only QWERTY.
import assert from "node:assert/strict"
import { readFile } from "node:fs/promises"
import { test } from "node:test"
import { withSite } from "./support/chromium.mjs"

// Runs in the tab. For each key it gives the printed letters of the controls that the key held, and
// the notch that it set, and then any that were still held once it was let go.
async function tryKeys(keys) {
  const effects = []
  for (const { code, key } of keys) {
    await studio.keyDown(code, key)
    const { notch } = studio.dashboard()
    const pressed = studio.held().join("") + (notch === "0" ? "" : notch)
    await studio.keyUp(code, key)
    effects.push(pressed + studio.held().map((cap) => `, and ${cap} is stuck`).join(""))
    if (notch !== "0") await studio.keyDown("Digit0")
  }

  return effects
}

const preload = await readFile(new URL("support/studio.js", import.meta.url), "utf8")

await withSite(process.env.SITE, preload, async (visit) => {
  async function assertEffects(keys) {
    const effects = await visit("/", tryKeys, keys)
    for (const [i, { code, key, due }] of keys.entries()) {
      assert.equal(effects[i], due, `"${key}" at ${code} works "${effects[i]}", and not "${due}"`)
    }
  }

  await test("AZERTY", () => assertEffects([
    { code: "KeyQ", key: "a", due: "A" },
    { code: "KeyA", key: "q", due: "" },
    { code: "Digit3", key: '"', due: "3" },
  ]))

  await test("Dvorak", () => assertEffects([
    { code: "KeyN", key: "b", due: "B" },
    { code: "KeyH", key: "d", due: "D" },
  ]))

  await test("Russian", () => assertEffects([{ code: "KeyB", key: "и", due: "B" }]))
})
