#!/usr/bin/env node
// Once a tab has been hidden for a minute, Chromium runs its timers just once a minute. The bell has
// to ring on time all the same. This takes three minutes, so the gate doesn't run it:
//
//     stet build && SITE=site/tmp/site slow/hidden_tab.mjs
import { setTimeout as sleep } from "node:timers/promises"
import { expectTonesOnTime, listenToTheBell } from "../test/support/bell.mjs"
import { stop } from "../test/support/chromium.mjs"
import { startClass } from "../test/support/timer.mjs"

try {
  const tab = await startClass("?minutes=3&seconds=85", listenToTheBell)
  const start = Date.now()
  await tab.hide()
  await sleep(170_000)
  await expectTonesOnTime(tab, start, [85, 85, 170, 170, 170, 170])
} finally {
  await stop()
}
