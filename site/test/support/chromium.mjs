// Serves the built site on the loopback address, and drives Chromium over its debugging pipe.
import { spawn } from "node:child_process"
import { once } from "node:events"
import { mkdtemp, readFile, rm } from "node:fs/promises"
import { createServer } from "node:http"
import { tmpdir } from "node:os"
import { extname, join } from "node:path"

const contentTypes = { ".html": "text/html", ".js": "text/javascript", ".css": "text/css" }

async function serve(folder) {
  const server = createServer(async (request, response) => {
    const { pathname } = new URL(request.url, "http://127.0.0.1")
    const file = join(folder, pathname === "/" ? "index.html" : pathname)
    const body = await readFile(file).catch(() => null)
    response.setHeader("content-type", contentTypes[extname(file)] ?? "application/octet-stream")
    response.writeHead(body ? 200 : 404).end(body)
  })
  await once(server.listen(0, "127.0.0.1"), "listening")
  return server
}

// Gives a function that sends one command of the DevTools protocol, and awaits its result. The
// protocol's events are emitted on `chromium`.
function connect(chromium) {
  let lastId = 0
  let unread = ""
  chromium.stdio[4].setEncoding("utf8").on("data", (chunk) => {
    const texts = (unread + chunk).split("\0")
    unread = texts.pop()
    for (const message of texts.map((text) => JSON.parse(text))) {
      chromium.emit(message.method ?? `reply ${message.id}`, message)
    }
  })

  return async (method, params = {}, sessionId) => {
    const id = ++lastId
    chromium.stdio[3].write(JSON.stringify({ id, method, params, sessionId }) + "\0")
    const [reply] = await once(chromium, `reply ${id}`, { signal: AbortSignal.timeout(120_000) })
    if (reply.error) throw new Error(`${method}: ${reply.error.message}`)
    return reply.result
  }
}

const sourceOf = (value) => (typeof value === "function" ? `${value}` : JSON.stringify(value))

// Calls `use(visit)`. Each `visit(address, steps, ...args)` opens a new tab with the script
// `preload` in it, runs the function `steps` there, and gives what that returned. An argument
// may be a function too. Each is sent as its text, so it can use only the tab's own globals.
export async function withSite(folder, preload, use) {
  const { CHROME, CHROME_PATH, STET_NO_BROWSER_SANDBOX } = process.env
  const server = await serve(folder)
  const profile = await mkdtemp(join(tmpdir(), "chromium-"))
  const flags = ["--headless", "--remote-debugging-pipe", "--disable-background-networking"]
  flags.push(`--user-data-dir=${profile}`)
  if (STET_NO_BROWSER_SANDBOX === "1") flags.push("--no-sandbox")
  const chromium = spawn(CHROME || CHROME_PATH || "chromium", flags, {
    stdio: ["ignore", "ignore", "ignore", "pipe", "pipe"],
  })
  const exited = once(chromium, "exit")
  const send = connect(chromium)

  async function visit(address, steps, ...args) {
    const { targetId } = await send("Target.createTarget", { url: "about:blank" })
    const { sessionId } = await send("Target.attachToTarget", { targetId, flatten: true })
    await send("Page.enable", {}, sessionId)
    await send("Page.addScriptToEvaluateOnNewDocument", { source: preload }, sessionId)
    const url = `http://127.0.0.1:${server.address().port}${address}`
    const loaded = once(chromium, "Page.loadEventFired")
    await send("Page.navigate", { url }, sessionId)
    await loaded

    const expression = `studio.ready().then(() => (${steps})(${args.map(sourceOf).join(", ")}))`
    const options = { expression, awaitPromise: true, returnByValue: true }
    const { result, exceptionDetails } = await send("Runtime.evaluate", options, sessionId)
    await send("Target.closeTarget", { targetId })
    if (exceptionDetails) throw new Error(result.description)
    return result.value
  }

  try {
    await use(visit)
  } finally {
    chromium.kill()
    await exited
    server.close()
    await rm(profile, { recursive: true, force: true, maxRetries: 10 })
  }
}
