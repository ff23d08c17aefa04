// Opens the built site in Chromium, which it drives through the DevTools pipe.
import { spawn } from "node:child_process"
import { once } from "node:events"
import { existsSync, mkdtempSync, readFileSync } from "node:fs"
import { rm } from "node:fs/promises"
import { createServer } from "node:http"
import { tmpdir } from "node:os"
import { delimiter, extname, join } from "node:path"

const types = { ".html": "text/html", ".js": "text/javascript", ".svg": "image/svg+xml" }

async function serve(folder) {
  const server = createServer((request, response) => {
    const file = join(folder, request.url === "/" ? "index.html" : join("/", request.url))
    if (!(extname(file) in types && existsSync(file))) return response.writeHead(404).end()
    response.writeHead(200, { "content-type": types[extname(file)] }).end(readFileSync(file))
  })
  await once(server.listen(0, "127.0.0.1"), "listening")
  return server
}

function findChromium() {
  const { CHROME, CHROME_PATH, PATH } = process.env
  const names = ["chromium", "chromium-browser", "google-chrome"]
  const paths = PATH.split(delimiter).flatMap(folder => names.map(name => join(folder, name)))
  const found = CHROME ?? CHROME_PATH ?? paths.find(existsSync)
  if (!found) throw new Error("Chromium isn't on the PATH")
  return found
}

// Returns a function that sends one DevTools command, and waits for its result.
function connect(chromium) {
  const waiting = new Map()
  let unread = "", lastId = 0
  chromium.stdio[4].setEncoding("utf8").on("data", text => {
    const messages = (unread + text).split("\0")
    unread = messages.pop()
    for (const reply of messages.map(message => JSON.parse(message))) waiting.get(reply.id)?.(reply)
  })

  // A write fails only once Chromium has gone, which `stopped` reports.
  chromium.stdio[3].on("error", () => {})
  const stopped = once(chromium, "exit").then(() => ({ error: { message: "Chromium stopped" } }))
  return async (method, params = {}, sessionId) => {
    const id = ++lastId
    const reply = new Promise(resolve => waiting.set(id, resolve))
    chromium.stdio[3].write(JSON.stringify({ id, method, params, sessionId }) + "\0")
    const { result, error } = await Promise.race([reply, stopped])
    if (error) throw new Error(`${method}: ${error.message}`)
    return result
  }
}

// Loads the site with the script `prelude` ahead of its own, and returns the value of `expression`.
export async function runInPage(prelude, expression) {
  const program = findChromium()
  const server = await serve(process.env.SITE)
  const profile = mkdtempSync(join(tmpdir(), "attic-"))
  const flags = ["--headless", "--remote-debugging-pipe", "--disable-background-networking"]

  // The same choice that whoever runs the tests has made for the page tests.
  if (process.env.STET_NO_BROWSER_SANDBOX === "1") flags.push("--no-sandbox")
  const chromium = spawn(program, [...flags, `--user-data-dir=${profile}`], {
    stdio: ["ignore", "ignore", "ignore", "pipe", "pipe"],
    timeout: 180_000,
  })
  const exited = once(chromium, "exit")
  const send = connect(chromium)
  try {
    const { targetId } = await send("Target.createTarget", { url: "about:blank" })
    const { sessionId } = await send("Target.attachToTarget", { targetId, flatten: true })
    await send("Page.enable", {}, sessionId)
    await send("Page.addScriptToEvaluateOnNewDocument", { source: prelude }, sessionId)
    await send("Page.navigate", { url: `http://127.0.0.1:${server.address().port}/` }, sessionId)
    const request = { expression, awaitPromise: true, returnByValue: true }
    const { result, exceptionDetails } = await send("Runtime.evaluate", request, sessionId)
    if (exceptionDetails) throw new Error(result.description)
    return result.value
  } finally {
    // Killing it would leave its helpers writing to the profile. It may exit before it answers.
    await send("Browser.close").catch(() => {})
    await exited
    server.close()
    await rm(profile, { recursive: true, force: true, maxRetries: 10 })
  }
}
