// Opens a class on the built site, and reads and works its controls. What takes no tab gives
// JavaScript for a tab to run, so that it can share a script with a move of the clock.
import { openTab } from "./chromium.mjs"

export const element = selector => `document.querySelector("${selector}")`
export const text = selector => `${element(selector)}.textContent`
export const texts = selector => `[...document.querySelectorAll("${selector}")].map(it => it.textContent)`

// A button or a switch, by its whole label. While the timer is open, the page's own are out of reach.
const control = label => `[...document.querySelectorAll(":is(button, [role=switch]):enabled")]
  .filter(it => it.closest("dialog") || !document.querySelector(":modal"))
  .find(it => (it.ariaLabel ?? (it.labels[0] ?? it).textContent.trim()) === "${label}")`

export const clicking = label => `${control(label)}.click()`

// This takes even an option that's disabled.
export const choosing = (selector, value) => `Object.assign(${element(selector)}, { value: "${value}" })
  .dispatchEvent(new Event("change", { bubbles: true }))`

export async function waitFor(tab, selector) {
  await tab.expectSoon(`${element(selector)} !== null`, true)
}

export async function click(tab, label) {
  await tab.expectSoon(`${control(label)} !== undefined`, true)
  await tab.run(clicking(label))
}

export async function choose(tab, selector, value) {
  await waitFor(tab, selector)
  await tab.run(choosing(selector, value))
}

// The query is empty for the salsa class. The dance cards are the last part of the page.
export async function openClass(query, prelude) {
  const tab = await openTab("/", query, prelude)
  await waitFor(tab, "#cards tbody .partner")
  return tab
}
