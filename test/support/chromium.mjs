// Opens the built page in Chromium, for the checks that a Stet page test can't make.
import { spawn } from "node:child_process"
import { once } from "node:events"
import { existsSync } from "node:fs"
import { mkdtemp, readFile, rm } from "node:fs/promises"
import { createServer } from "node:http"
import { tmpdir } from "node:os"
import { extname, join } from "node:path"
import { setTimeout as sleep } from "node:timers/promises"

const contentTypes = { ".html": "text/html", ".js": "text/javascript", ".css": "text/css" }
const timeLimitMs = 300_000

// Calls `check` with a browser that's started with any extra `flags`, and closes it afterward.
export async function withBrowser(check, flags = []) {
  const server = await serve(process.env.SITE)
  const origin = `http://127.0.0.1:${server.address().port}`
  const folder = await mkdtemp(join(tmpdir(), "snowman-"))
  const chromium = spawn(
    process.env.CHROME_PATH ?? process.env.CHROME ?? "chromium",
    [
      "--headless",
      "--remote-debugging-pipe",
      "--disable-background-networking",
      `--user-data-dir=${folder}`,
      ...flags,
      // Chromium keeps its sandbox unless stet has been told to go without.
      ...(process.env.STET_NO_BROWSER_SANDBOX === "1" ? ["--no-sandbox"] : []),
    ],
    { stdio: ["ignore", "ignore", "ignore", "pipe", "pipe"], timeout: timeLimitMs },
  )

  const closed = once(chromium, "close")
  const send = connect(chromium, closed)
  const player = await readFile(new URL("player.js", import.meta.url), "utf8")

  // A tab stays open until the next is needed, so that it can finish a download.
  let targetId, sessionId
  const tell = (method, params) => send(method, params, sessionId)

  // Runs `steps` inside a new tab that has nothing saved, and returns its result. It's passed the
  // player from player.js and then `args`, and can't use anything else from the calling file.
  async function play(steps, ...args) {
    if (targetId) await send("Target.closeTarget", { targetId })
    targetId = (await send("Target.createTarget", { url: "about:blank" })).targetId
    sessionId = (await send("Target.attachToTarget", { targetId, flatten: true })).sessionId
    await tell("Storage.clearDataForOrigin", { origin, storageTypes: "local_storage" })
    await tell("Page.enable")
    await tell("Page.addScriptToEvaluateOnNewDocument", { source: player })
    await tell("Page.navigate", { url: origin })
    while (!(await tell("Runtime.evaluate", { expression: "'player' in window" })).result.value) {}
    await playOn(player => player.open())
    return playOn(steps, ...args)
  }

  // The same, in the tab that's already open.
  async function playOn(steps, ...args) {
    const { result, exceptionDetails } = await tell("Runtime.evaluate", {
      expression: `(${steps})(player, ...${JSON.stringify(args)})`,
      awaitPromise: true,
      returnByValue: true,
    })

    if (exceptionDetails) throw new Error(exceptionDetails.exception.description)
    return result.value
  }

  // A download gets its name only once it's whole.
  async function downloaded(name) {
    const file = join(folder, name)
    for (let tries = 0; tries < 600 && !existsSync(file); tries++) await sleep(100)
    return readFile(file)
  }

  try {
    await send("Browser.setDownloadBehavior", { behavior: "allow", downloadPath: folder })
    await check({ play, playOn, downloaded, crashGpu: () => send("Browser.crashGpuProcess") })
  } finally {
    chromium.kill()
    await closed
    server.close()
    await rm(folder, { recursive: true, maxRetries: 10 })
  }
}

async function serve(site) {
  const server = createServer(async (request, response) => {
    const { pathname } = new URL(request.url, "http://127.0.0.1")
    const file = join(site, pathname === "/" ? "index.html" : pathname)
    const body = await readFile(file).catch(() => null)
    if (body === null) return response.writeHead(404).end()
    response.writeHead(200, { "content-type": contentTypes[extname(file)] ?? "" }).end(body)
  })

  await once(server.listen(0, "127.0.0.1"), "listening")
  return server
}

// Returns a function that sends one DevTools command, and waits for its answer.
function connect(chromium, closed) {
  const waiting = new Map()
  let unread = ""
  chromium.stdio[4].setEncoding("utf8").on("data", text => {
    const messages = (unread + text).split("\0")
    unread = messages.pop()
    for (const answer of messages.map(message => JSON.parse(message))) waiting.get(answer.id)?.(answer)
  })

  return async (method, params, sessionId) => {
    const id = waiting.size + 1
    const answered = new Promise(resolve => waiting.set(id, resolve))
    chromium.stdio[3].write(JSON.stringify({ id, method, params, sessionId }) + "\0")
    const gone = closed.then(() => ({ error: { message: "Chromium has closed" } }))
    const { result, error } = await Promise.race([answered, gone])
    if (error) throw new Error(`${method}: ${error.message}`)
    return result
  }
}
