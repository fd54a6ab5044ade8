// Serves the built site, $SITE, and drives it in Chromium, for what a page test can't show.
import assert from "node:assert/strict"
import { spawn } from "node:child_process"
import { once } from "node:events"
import { mkdtemp, readFile, rm } from "node:fs/promises"
import { createServer } from "node:http"
import { tmpdir } from "node:os"
import { extname, join } from "node:path"
import { setTimeout as sleep } from "node:timers/promises"
import { isDeepStrictEqual } from "node:util"

const types = { ".html": "text/html", ".js": "text/javascript", ".svg": "image/svg+xml" }

// The site is in just one folder at a time, so that a file can't be found in another by luck.
let folder = "/"
export const missing = []
const server = createServer(async (request, response) => {
  const path = new URL(request.url, "http://any").pathname
  const name = path.slice(folder.length) || "index.html"
  const body = path.startsWith(folder) && await readFile(join(process.env.SITE, name)).catch(() => false)
  if (!body) missing.push(path)
  response.writeHead(body ? 200 : 404, { "content-type": types[extname(name)] ?? "text/plain" })
  response.end(body || "")
})
await once(server.listen(0, "127.0.0.1"), "listening")

// Root can't have Chromium's sandbox, and the only page that's opened is our own.
const profile = await mkdtemp(join(tmpdir(), "dance-"))
const chromium = spawn(
  process.env.CHROME_PATH || "chromium",
  ["--headless", "--remote-debugging-pipe", `--user-data-dir=${profile}`]
    .concat(process.getuid() === 0 ? ["--no-sandbox"] : []),
  { stdio: ["ignore", "ignore", "ignore", "pipe", "pipe"], timeout: 300_000 },
)
const exited = once(chromium, "exit")

// Chromium takes commands as JSON on one pipe and answers on another, ending each with a zero byte.
const waiting = new Map()
let lastId = 0, unread = ""
chromium.stdio[4].setEncoding("utf8").on("data", text => {
  const messages = (unread + text).split("\0")
  unread = messages.pop()
  for (const message of messages.map(it => JSON.parse(it))) waiting.get(message.id)?.(message.result)
})

export function send(method, params = {}, sessionId) {
  chromium.stdio[3].write(JSON.stringify({ id: ++lastId, method, params, sessionId }) + "\0")
  const answer = new Promise(resolve => waiting.set(lastId, resolve))
  return Promise.race([answer, exited.then(() => assert.fail("Chromium has stopped"))])
}

// `prelude` is JavaScript that runs in the page before any of the page's own.
export async function openTab(address, query, prelude = "") {
  folder = address.slice(0, address.lastIndexOf("/") + 1)
  const url = `http://127.0.0.1:${server.address().port}${address}${query}`
  const { targetId } = await send("Target.createTarget", { url: "about:blank" })
  const { sessionId } = await send("Target.attachToTarget", { targetId, flatten: true })
  await send("Page.enable", {}, sessionId)
  await send("Page.addScriptToEvaluateOnNewDocument", { source: prelude }, sessionId)
  await send("Page.navigate", { url }, sessionId)

  async function run(expression, { awaitPromise = false } = {}) {
    const request = { expression, awaitPromise, returnByValue: true, userGesture: true }
    return (await send("Runtime.evaluate", request, sessionId))?.result.value
  }

  async function expectSoon(expression, expected) {
    const deadline = Date.now() + 30_000
    while (!isDeepStrictEqual(await run(expression), expected) && Date.now() < deadline) await sleep(50)
    assert.deepEqual(await run(expression), expected, `at ${address}: ${expression}`)
  }

  async function hide() {
    await send("Target.createTarget", { url: "about:blank" })
    await expectSoon("document.hidden", true)
  }

  async function show() {
    await send("Target.activateTarget", { targetId })
    await expectSoon("document.hidden", false)
  }

  // Waits until the page has been drawn, and nothing in it is moving.
  async function settle() {
    await run("new Promise(done => requestAnimationFrame(() => setTimeout(done)))", { awaitPromise: true })
    await expectSoon(`document.getAnimations().some(it => it.playState === "running")`, false)
  }

  // Gives a PDF. The paper's size is in inches.
  async function print([paperWidth, paperHeight]) {
    await settle()
    const { data } = await send("Page.printToPDF", { paperWidth, paperHeight }, sessionId)
    return Buffer.from(data, "base64")
  }

  // A phone, unlike a window, makes room for a page that's wider than its screen. Its scrollbars
  // fade by themselves, so they're hidden, or no two screenshots would be alike.
  async function resize(width, height, { isPhone = false } = {}) {
    const metrics = { width, height, mobile: isPhone, deviceScaleFactor: 1 }
    await send("Emulation.setDeviceMetricsOverride", metrics, sessionId)
    await send("Emulation.setScrollbarsHidden", { hidden: isPhone }, sessionId)
  }

  // Takes media features, as in { "forced-colors": "active" }.
  async function emulate(media) {
    const features = Object.entries(media).map(([name, value]) => ({ name, value }))
    await send("Emulation.setEmulatedMedia", { features }, sessionId)
  }

  // Gives a PNG of the window.
  async function screenshot() {
    await settle()
    const { data } = await send("Page.captureScreenshot", {}, sessionId)
    return Buffer.from(data, "base64")
  }

  const close = () => send("Target.closeTarget", { targetId })
  return { run, expectSoon, hide, show, print, resize, emulate, screenshot, close }
}

export async function stop() {
  await send("Browser.close").catch(() => {})
  await exited
  server.close()
  await rm(profile, { recursive: true, force: true, maxRetries: 10 })
}
