// Opens the built site in Chromium, for the checks that a page test can't make.
import { spawn } from "node:child_process"
import { once } from "node:events"
import { mkdtemp, readFile, rm } from "node:fs/promises"
import { createServer } from "node:http"
import { tmpdir } from "node:os"
import { extname, join } from "node:path"
import { setTimeout as sleep } from "node:timers/promises"

const contentTypes = { ".html": "text/html", ".js": "text/javascript", ".css": "text/css" }

async function serve(request, response) {
  const { pathname } = new URL(request.url, "http://site")
  const file = join(process.env.SITE, pathname === "/" ? "index.html" : pathname)
  const body = await readFile(file).catch(() => null)
  response.writeHead(body ? 200 : 404, { "content-type": contentTypes[extname(file)] ?? "" })
  response.end(body)
}

// Gives a function that sends a command of the DevTools protocol, and waits for its answer.
function connect(chromium) {
  const waiting = new Map()
  let lastId = 0
  let unread = ""
  chromium.stdio[4].setEncoding("utf8").on("data", text => {
    const messages = (unread + text).split("\0")
    unread = messages.pop()
    for (const message of messages.map(it => JSON.parse(it))) waiting.get(message.id)?.(message)
  })

  return async (method, params = {}, sessionId) => {
    const id = ++lastId
    chromium.stdio[3].write(JSON.stringify({ id, method, params, sessionId }) + "\0")
    const { result, error } = await new Promise(resolve => waiting.set(id, resolve))
    waiting.delete(id)
    if (error) throw new Error(`${method}: ${error.message}`)
    return result
  }
}

// A touch screen, in a browser that has never seen the site. `prepare` runs before the page does.
async function openPhone(sendToBrowser, url, width, height, prepare) {
  const context = await sendToBrowser("Target.createBrowserContext")
  const target = await sendToBrowser("Target.createTarget", { url: "about:blank", ...context })
  const { sessionId } = await sendToBrowser("Target.attachToTarget", { ...target, flatten: true })
  const send = (method, params) => sendToBrowser(method, params, sessionId)

  // Calls a function in the page. That doesn't count as the player's doing, so it allows no sound.
  async function run(code, ...args) {
    const expression = `(${code})(...${JSON.stringify(args)})`
    const { result, exceptionDetails } =
      await send("Runtime.evaluate", { expression, awaitPromise: true, returnByValue: true })
    if (exceptionDetails) throw new Error(exceptionDetails.exception.description)
    return result.value
  }

  async function until(condition, ...args) {
    const deadline = Date.now() + 60_000
    while (!(await run(condition, ...args))) {
      if (Date.now() > deadline) throw new Error(`never true: ${condition}`)
      await sleep(20)
    }
  }

  const screen = { deviceScaleFactor: 1, mobile: true }
  const resize = (width, height) =>
    send("Emulation.setDeviceMetricsOverride", { width, height, ...screen })

  await resize(width, height)
  await send("Emulation.setTouchEmulationEnabled", { enabled: true })
  await send("Page.enable")
  await send("Page.addScriptToEvaluateOnNewDocument", { source: `(${prepare})()` })
  await send("Page.navigate", { url })
  await until(() => document.activeElement?.textContent === "Ride!")
  return { send, run, until, resize, close: () => sendToBrowser("Target.closeTarget", target) }
}

// Gives `check` a function that opens a phone at an address, and tidies up afterward.
export async function withChromium(check) {
  const server = createServer(serve).listen(0, "127.0.0.1")
  await once(server, "listening")
  const profile = await mkdtemp(join(tmpdir(), "square-wheel-"))
  const flags = [
    "--headless",
    "--remote-debugging-pipe",
    `--user-data-dir=${profile}`,
    "--autoplay-policy=document-user-activation-required",
    // Chromium refuses to run as root with its sandbox.
    ...(process.getuid?.() === 0 ? ["--no-sandbox"] : []),
  ]

  const stdio = ["ignore", "ignore", "ignore", "pipe", "pipe"]
  const chromium = spawn(process.env.CHROME_PATH ?? "chromium", flags, { stdio })
  const send = connect(chromium)
  const origin = `http://127.0.0.1:${server.address().port}`
  try {
    await check((address, ...rest) => openPhone(send, origin + address, ...rest))
  } finally {
    send("Browser.close")
    await once(chromium, "exit")
    server.close()
    await rm(profile, { recursive: true, force: true, maxRetries: 5 })
  }
}
