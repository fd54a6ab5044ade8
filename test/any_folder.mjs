#!/usr/bin/env node
// The built site has to work from any folder of any host. A page test always serves it from the
// top, so this serves $SITE from several folders, and uses it there in Chromium.
import assert from "node:assert/strict"
import { missing, openTab, stop } from "./support/chromium.mjs"
import { click, element, texts } from "./support/page.mjs"

const addresses = ["/", "/index.html", "/dance/", "/dance/index.html", "/our%20club/2027/salsa/"]

async function tryAt(address) {
  const tab = await openTab(address, "?leaders=11&followers=8")
  const figures = texts("#time-finding dd")
  await tab.expectSoon(figures, ["10", "80 of 88", "2–3"])

  // A change goes into the address without leaving the folder, and so survives a reload.
  await click(tab, "Followers: more")
  await tab.expectSoon(`new URLSearchParams(location.search).get("followers")`, "9")
  await tab.expectSoon("location.pathname", address)
  await tab.run("window.isStale = true; location.reload()")
  await tab.expectSoon(`!window.isStale && ${figures}`, ["10", "90 of 99", "1–2"])

  const icon = await tab.run(`${element("link[rel=icon]")}.href`)
  assert.ok((await fetch(icon)).ok, `at ${address}: there's no icon at ${icon}`)
  assert.deepEqual(missing, [], `at ${address}: the page asked for files that aren't there`)
  await tab.close()
}

try {
  for (const address of addresses) await tryAt(address)
} finally {
  await stop()
}
