// Opens the built page with studio.js in it.
import { readFile } from "node:fs/promises"
import { withSite } from "./chromium.mjs"

// The longest train on a route of as many rails as there can be.
export const largestLink = "summit8.quarry8.coast8.forest8.summit8.quarry8.prairie8.quarry8-150-diner-diner-diner-diner-diner"

// Calls `use({ visit })`, where `visit` is as in chromium.mjs.
export async function withPage(use) {
  const preload = await readFile(new URL("studio.js", import.meta.url), "utf8")
  await withSite(process.env.SITE, preload, (visit) => use({ visit }))
}
