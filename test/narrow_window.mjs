#!/usr/bin/env node
// On a desktop, scrollbars take some of a window's width. This has both the timer's and its pane's
// showing on the built site, in the narrowest window of each layout.
import assert from "node:assert/strict"
import { stop } from "./support/chromium.mjs"
import { choose, click } from "./support/page.mjs"
import { handSetClock, panes, round, startClass } from "./support/timer.mjs"

const tooWide = `[...document.querySelectorAll(".timer, .board, .pane, .scroller, .figures")]
  .filter(it => it.scrollWidth > it.clientWidth).map(it => it.className)`

try {
  const tab = await startClass("?leaders=45&followers=60&step=7&minutes=180&seconds=10", handSetClock)
  await click(tab, "Arrive or leave")
  await choose(tab, ".chooser select", "F60")
  await click(tab, "F60 leaves")
  await tab.run("ms += 10_786_000")
  await tab.expectSoon(round, "Round 1079 of 1080")
  for (const pane of panes) {
    await click(tab, pane)
    for (const [width, height] of [[320, 400], [320, 256], [568, 256], [568, 567], [640, 256], [640, 639]]) {
      await tab.resize(width, height)
      assert.deepEqual(await tab.run(tooWide), [], `"${pane}" scrolls sideways at ${width} by ${height}`)
    }
  }
} finally {
  await stop()
}
