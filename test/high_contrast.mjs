#!/usr/bin/env node
// A page test can't force colors, as Windows' contrast themes do. This does that to the built site
// in Chromium, and looks at the pixels.
import assert from "node:assert/strict"
import { openTab, stop } from "./support/chromium.mjs"
import { contrast, pointsIn, readPicture } from "./support/png.mjs"
import { click, handSetClock, runTheClass } from "./support/timer.mjs"

const panes = ["Circle", "Arrive or leave", "So far"]
const texts = selector => `[...document.querySelectorAll("${selector}")].map(it => it.textContent)`

// WCAG's least contrast for text.
const readable = 4.5

async function open(query, theme, colors = "active") {
  const tab = await openTab("/", query, handSetClock)
  await tab.resize(1280, 800)
  await tab.emulate({ "forced-colors": colors, "prefers-color-scheme": theme, "prefers-reduced-motion": "reduce" })
  await tab.expectSoon(`document.querySelector(".run") !== null`, true)
  return tab
}

// The window has to look just the same with the page taken away from behind the timer.
async function expectThePageHidden(tab, where) {
  const setPage = visibility => tab.run(`
    document.querySelector(".page").style.visibility = "${visibility}"
    document.querySelector(".timer").style.visibility = "visible"
  `)
  const withPage = await tab.screenshot()
  await setPage("hidden")
  assert.ok(withPage.equals(await tab.screenshot()), `the page shows through ${where}`)
  await setPage("")
}

async function theChosenStepCanBeRead(theme) {
  const tab = await open("", theme)
  const name = `document.querySelector(".tile[aria-pressed=true] b")`
  assert.equal(await tab.run(`${name}.scrollIntoView({ block: "center" }); ${name}.textContent`), "2 places")
  const { luminance } = readPicture(await tab.screenshot())
  const box = await tab.run(`${name}.getBoundingClientRect().toJSON()`)
  const ratio = contrast([...pointsIn(box)].map(point => luminance(...point)))
  assert.ok(ratio >= readable, `"2 places" has a contrast of ${ratio} in a ${theme} theme`)
  await tab.close()
}

async function roundTwoHasOneCircleAndOneCall(theme) {
  const tab = await runTheClass(await open("", theme))
  await tab.run("ms += 186_000")
  await tab.expectSoon(texts(".board :is(h2, .countdown, .loud)"), ["Round 2 of 10", "2:54", "F2, F6 and F9 sit out."])
  await tab.expectSoon(texts(".room .token:is([style*='rotate(0deg)'], [style*='rotate(360deg)'])"), ["L1", "F10"])
  for (const pane of panes) {
    await click(tab, pane)
    await expectThePageHidden(tab, `"${pane}" in a ${theme} theme`)
  }

  await tab.close()
}

try {
  for (const theme of ["light", "dark"]) {
    await roundTwoHasOneCircleAndOneCall(theme)
    await theChosenStepCanBeRead(theme)
  }
} finally {
  await stop()
}
