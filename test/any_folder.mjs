#!/usr/bin/env node
// The built site has to work from any folder of any host. A page test always serves it from the
// top, so this serves $SITE from several folders, and uses it there in Chromium.
import assert from "node:assert/strict"
import { spawn } from "node:child_process"
import { once } from "node:events"
import { mkdtemp, readFile, rm } from "node:fs/promises"
import { createServer } from "node:http"
import { tmpdir } from "node:os"
import { extname, join } from "node:path"
import { setTimeout as sleep } from "node:timers/promises"
import { isDeepStrictEqual } from "node:util"

const addresses = ["/", "/index.html", "/dance/", "/dance/index.html", "/our%20club/2027/salsa/"]
const types = { ".html": "text/html", ".js": "text/javascript", ".svg": "image/svg+xml" }

// The site is in just one folder at a time, so that a file can't be found in another by luck.
let folder = "/"
const missing = []
const server = createServer(async (request, response) => {
  const path = new URL(request.url, "http://any").pathname
  const name = path.slice(folder.length) || "index.html"
  const body = path.startsWith(folder) && await readFile(join(process.env.SITE, name)).catch(() => false)
  if (!body) missing.push(path)
  response.writeHead(body ? 200 : 404, { "content-type": types[extname(name)] ?? "text/plain" })
  response.end(body || "")
})
await once(server.listen(0, "127.0.0.1"), "listening")

// Root can't have Chromium's sandbox, and the only page that's opened is our own.
const profile = await mkdtemp(join(tmpdir(), "any-folder-"))
const chromium = spawn(
  process.env.CHROME_PATH || "chromium",
  ["--headless", "--remote-debugging-pipe", `--user-data-dir=${profile}`]
    .concat(process.getuid() === 0 ? ["--no-sandbox"] : []),
  { stdio: ["ignore", "ignore", "ignore", "pipe", "pipe"], timeout: 180_000 },
)
const exited = once(chromium, "exit")

// Chromium takes commands as JSON on one pipe and answers on another, ending each with a zero byte.
const waiting = new Map()
let lastId = 0, unread = ""
chromium.stdio[4].setEncoding("utf8").on("data", text => {
  const messages = (unread + text).split("\0")
  unread = messages.pop()
  for (const message of messages.map(it => JSON.parse(it))) waiting.get(message.id)?.(message.result)
})

function send(method, params = {}, sessionId) {
  chromium.stdio[3].write(JSON.stringify({ id: ++lastId, method, params, sessionId }) + "\0")
  const answer = new Promise(resolve => waiting.set(lastId, resolve))
  return Promise.race([answer, exited.then(() => assert.fail("Chromium has stopped"))])
}

async function tryAt(address) {
  folder = address.slice(0, address.lastIndexOf("/") + 1)
  const url = `http://127.0.0.1:${server.address().port}${address}?leaders=11&followers=8`
  const { targetId } = await send("Target.createTarget", { url })
  const { sessionId } = await send("Target.attachToTarget", { targetId, flatten: true })
  const run = async expression =>
    (await send("Runtime.evaluate", { expression, returnByValue: true }, sessionId))?.result.value

  async function expectSoon(expression, expected) {
    const deadline = Date.now() + 30_000
    while (!isDeepStrictEqual(await run(expression), expected) && Date.now() < deadline) await sleep(50)
    assert.deepEqual(await run(expression), expected, `at ${address}: ${expression}`)
  }

  const figures = `[...document.querySelectorAll("#time-finding dd")].map(it => it.textContent)`
  await expectSoon(figures, ["10", "80 of 88", "2–3"])

  // A change goes into the address without leaving the folder, and so survives a reload.
  await run(`document.querySelector("[aria-label='Followers: more']").click()`)
  await expectSoon(`new URLSearchParams(location.search).get("followers")`, "9")
  await expectSoon("location.pathname", address)
  await run("window.isStale = true; location.reload()")
  await expectSoon(`!window.isStale && ${figures}`, ["10", "90 of 99", "1–2"])

  const icon = await run(`document.querySelector("link[rel=icon]").href`)
  assert.ok((await fetch(icon)).ok, `at ${address}: there's no icon at ${icon}`)
  assert.deepEqual(missing, [], `at ${address}: the page asked for files that aren't there`)
  await send("Target.closeTarget", { targetId })
}

try {
  for (const address of addresses) await tryAt(address)
} finally {
  await send("Browser.close").catch(() => {})
  await exited
  server.close()
  await rm(profile, { recursive: true, force: true, maxRetries: 10 })
}
