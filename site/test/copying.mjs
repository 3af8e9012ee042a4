#!/usr/bin/env node
// Has the browser refuse to copy a link. A page test's clipboard always takes it.
import assert from "node:assert/strict"
import { test } from "node:test"
import { withPage } from "./support/page.mjs"

await withPage(async ({ visit }) => {
  await test("a browser that won't copy gets a notice, with a × that dismisses it", async () => {
    const seen = await visit("/", async () => {
      const notices = () => [...document.querySelectorAll(".toast")].map((toast) => toast.innerText.trim())
      const letAnimationsEnd = async () => {
        await studio.wait(500)
        await Promise.allSettled(document.getAnimations().map(({ finished }) => finished))
        await studio.wait(500)
      }

      navigator.clipboard.writeText = () => Promise.reject(new DOMException("No", "NotAllowedError"))
      await studio.tap(".score footer button")
      await letAnimationsEnd()
      const before = notices()

      // Other notices let a press through, so this presses whatever is on top there.
      const { x, y, width, height } = document.querySelector(".toast button").getBoundingClientRect()
      document.elementFromPoint(x + width / 2, y + height / 2).closest("button")?.click()
      await letAnimationsEnd()
      return { before, after: notices() }
    })

    const notice = "This browser wouldn't copy it. The address bar has the same link."
    assert.deepEqual(seen, { before: [`${notice}\n×`], after: [] })
  })
})
