#!/usr/bin/env node
// With forced colors, light or dark, what's chosen is marked and what's drawn can be seen. It's
// judged from pictures, by brightness alone, so a difference of hue doesn't count.
import assert from "node:assert/strict"
import { openGame, runTests } from "./support/browser.mjs"
import { firstTurns } from "./support/games.mjs"
import { checkScreen, screenTitles } from "./support/screens.mjs"

async function force(tab, theme) {
  await tab.resize(1280, 900, 16)
  await tab.setMedia({ "forced-colors": "active", "prefers-color-scheme": theme })
  return tab
}

// Runs in the page, and counts the pixels whose contrast between two pictures is at least `ratio`.
async function countChanged(pictures, ratio) {
  const linear = byte => (byte <= 10 ? byte / 255 / 12.92 : ((byte / 255 + 0.055) / 1.055) ** 2.4)
  const [a, b] = await Promise.all(pictures.map(async text => {
    const bitmap = await createImageBitmap(new Blob([Uint8Array.from(atob(text), letter => letter.charCodeAt(0))]))
    const pen = new OffscreenCanvas(bitmap.width, bitmap.height).getContext("2d")
    pen.drawImage(bitmap, 0, 0)
    const { data } = pen.getImageData(0, 0, bitmap.width, bitmap.height)
    return Array.from({ length: data.length / 4 }, (_, at) =>
      0.2126 * linear(data[4 * at]) + 0.7152 * linear(data[4 * at + 1]) + 0.0722 * linear(data[4 * at + 2]) + 0.05)
  }))
  return a.filter((light, at) => Math.max(light / b[at], b[at] / light) >= ratio).length
}

// How many pixels around the first match clearly change while `toggle` is on. That runs in the
// page, and undoes itself when it's called again.
async function measure(tab, selector, toggle, ratio = 3) {
  const clip = await tab.run(selector => {
    const element = document.querySelector(selector)
    element.scrollIntoView({ block: "center" })
    const { x, y, width, height } = element.getBoundingClientRect()
    return { x: x + scrollX - 4, y: y + scrollY - 4, width: width + 8, height: height + 8, scale: 2 }
  }, selector)
  await tab.run(selector => { window.measured = document.querySelector(selector) }, selector)
  const pictures = []
  for (const isOn of [true, false]) {
    pictures.push((await tab.send("Page.captureScreenshot", { clip })).data)
    await tab.run(`isOn => (${toggle})(window.measured, isOn)`, isOn)
  }

  return (await tab.run(countChanged, pictures, ratio)) / 4
}

const hide = (element, isOn) => { element.style.visibility = isOn ? "hidden" : "" }

function unchoose(element, isOn) {
  if (element.control) element.control.checked = !isOn
  if (element.matches("li")) element.classList.toggle("current")
  for (const state of ["ariaPressed", "ariaSelected", "ariaCurrent"]) {
    if (element[state]) element[state] = String(!isOn)
  }
}

// Words need a contrast of 4.5, and shapes 3, as in WCAG.
async function expectSeen(tab, selector) {
  const area = await measure(tab, selector, hide, selector.includes("text") ? 4.5 : 3)
  assert.ok(area >= 12, `${selector} shows in ${area} pixels`)
}

// Without its mark, a chosen thing looks like any other, so this also shows that no other has one.
async function expectMarked(tab, selector) {
  const area = await measure(tab, selector, unchoose)
  assert.ok(area >= 100, `the mark of ${selector} shows in ${area} pixels`)
}

async function expectChosen(tab, names) {
  await tab.run(() => document.querySelector("dialog .primary").focus())
  assert.deepEqual(await tab.texts("label:has(:checked) b"), names)
  for (const name of names) await expectMarked(tab, `label:has([aria-label="${name}"])`)
}

// Runs in the page, and labels one element of each kind that matches. Each kind is its tag and
// classes, and its parent's.
function sample(selector) {
  const root = document.querySelector("dialog[open]") ?? document
  const kindOf = element => `${element.localName}.${[...element.classList].join(".")}`
  const kinds = new Map([...root.querySelectorAll(selector)]
    .filter(element => element.checkVisibility())
    .map(element => [`${kindOf(element.parentElement)} ${kindOf(element)}`, element]))
  for (const [kind, element] of kinds) element.dataset.kind = kind
  return [...kinds.keys()].map(kind => `[data-kind="${kind}"]`)
}

// The browser forces no color on a drawing. A yard and a portrait bring their own colors, and a
// chart's rectangles are only its ground. What's disabled, dry or yet to be replayed is meant to fade.
const drawings = "svg:not(.farmyard, .chart, .portrait, :disabled *, .dry .quill, .pending *), .chart :not(rect, g, title)"

// A line of the record stands for its own button.
const choices = "label:has(:checked), [aria-pressed=true]:not(.current *), [aria-selected=true], [aria-current=true], .current"

async function expectAllShown(theme) {
  const measured = new Set(), faults = []
  for (const title of screenTitles) {
    await checkScreen(title, async tab => {
      await force(tab, theme)
      await tab.run(() => document.activeElement.blur())
      for (const [selector, expect] of [[drawings, expectSeen], [choices, expectMarked]]) {
        for (const kind of await tab.run(sample, selector)) {
          if (!measured.has(kind)) await expect(tab, kind).catch(error => faults.push(`in ${title}, ${error.message}`))
          measured.add(kind)
        }
      }
    })
  }

  assert.ok(faults.length === 0, faults.join("\n"))
}

const tests = theme => ({
  [`on every screen, all that's drawn or chosen shows on ${theme}`]: () => expectAllShown(theme),

  async [`full and spent drops can be told apart on ${theme}, and the chart's labels read`]() {
    const tab = await force(await openGame(firstTurns(22)), theme)
    assert.equal((await tab.texts(".drops :not(.spent) > path")).length, 2)
    assert.equal((await tab.texts(".drops .spent")).length, 4)
    const area = await measure(tab, ".drops svg", drop => drop.classList.toggle("spent"))
    assert.ok(area >= 40, `a full drop differs from a spent one in ${area} pixels`)
    for (const selector of [".drops svg", ".drops .spent", ".chart text.scribe", ".chart text.goose"]) {
      await expectSeen(tab, selector)
    }
  },

  async [`the chosen bird and yard are marked on ${theme}, without the focus`]() {
    const tab = await force(await openGame(firstTurns(22)), theme)
    await tab.click("Change opponent")
    await tab.waitFor("Another Opponent")
    await expectChosen(tab, ["The Goose"])
    await tab.click("The Gosling")
    await expectChosen(tab, ["The Gosling"])
    await tab.click("Not now", "New game", "The Old Gander", "The Orchard")
    await expectChosen(tab, ["The Old Gander", "The Orchard"])
  },
})

await runTests({ ...tests("light"), ...tests("dark") })
