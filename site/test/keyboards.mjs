#!/usr/bin/env node
// Presses the keys of other keyboards in the built page. A page test has only QWERTY.
import assert from "node:assert/strict"
import { test } from "node:test"
import { withPage } from "./support/page.mjs"

const letters = [..."ABCDEFGHIJKLMNOPQRSTUVWXYZ"]
const printed = "BHASDFG"

// These include the letters' neighbors in ASCII, a named key, and letters whose other case is Latin.
const notLetters = [..."5@[`{éиıſ", "Dead"]

// Each place that works a control on QWERTY, and some that don't.
const places = [
  ...[...printed, ..."QNZ"].map((letter) => `Key${letter}`),
  ...[..."123456789"].map((digit) => `Digit${digit}`),
  "Numpad4",
  "Semicolon",
]

const byPlace = (code) => code.match(`^(?:Key|Digit|Numpad)([${printed}1-8])$`)?.[1] ?? ""

// Runs in the tab. For each key it gives the printed letters of the controls that the key held, and
// the notch that it set, and then any that were still held once it was let go.
async function tryKeys(keys) {
  const effects = []
  for (const { code, key, keyAtRelease = key } of keys) {
    await studio.keyDown(code, key)
    const { notch } = studio.dashboard()
    const pressed = studio.held().join("") + (notch === "0" ? "" : notch)
    await studio.keyUp(code, keyAtRelease)
    effects.push(pressed + studio.held().map((cap) => `, and ${cap} is stuck`).join(""))
    if (notch !== "0") await studio.keyDown("Digit0")
  }

  return effects
}

await withPage(async ({ visit }) => {
  async function assertEffects(keys) {
    const effects = await visit("/", tryKeys, keys)
    for (const [i, { code, key, due }] of keys.entries()) {
      assert.equal(effects[i], due, `"${key}" at ${code} works "${effects[i]}", and not "${due}"`)
    }
  }

  await test("AZERTY", () => assertEffects([
    { code: "KeyQ", key: "a", due: "A" },
    { code: "KeyA", key: "q", due: "" },
    { code: "Digit3", key: '"', due: "3" },
  ]))

  await test("Dvorak", () => assertEffects([
    { code: "KeyN", key: "b", due: "B" },
    { code: "KeyH", key: "d", due: "D" },
  ]))

  await test("Russian", () => assertEffects([{ code: "KeyB", key: "и", due: "B" }]))

  await test("in any place, a letter works the control that it's printed on, or none", () =>
    assertEffects(places.flatMap((code) => letters.flatMap((letter) =>
      [letter, letter.toLowerCase()].map((key) => ({ code, key, due: printed.includes(letter) ? letter : "" }))))))

  await test("any other key goes by its place", () =>
    assertEffects(places.flatMap((code) => notLetters.map((key) => ({ code, key, due: byPlace(code) })))))

  await test("a key lets go of what it held, though it types something else by then", () =>
    assertEffects([..."bBdи5"].flatMap((keyAtRelease) => [
      { code: "KeyN", key: "b", keyAtRelease, due: "B" },
      { code: "KeyH", key: "р", keyAtRelease, due: "H" },
    ])))

  await test("two keys that hold one control keep it down until both let go", async () => {
    const held = await visit("/", async () => {
      await studio.keyDown("KeyN", "b")
      await studio.keyDown("KeyB", "и")
      await studio.keyUp("KeyB", "и")
      const byOne = studio.held()
      await studio.keyUp("KeyN", "b")
      return [byOne, studio.held()]
    })

    assert.deepEqual(held, [["B"], []])
  })
})
