#!/usr/bin/env node
// Every word is whole and uncovered, in a narrow window and with large text.
import assert from "node:assert/strict"
import { openGame, runTests } from "./support/browser.mjs"
import { clicksToRetry, firstTurns } from "./support/games.mjs"
import { checkScreen, screenTitles } from "./support/screens.mjs"

// Runs in the page, and lists what's wrong with its words, or with those of an open dialog.
function findFaults() {
  const root = document.querySelector("dialog[open]") ?? document.body
  const faults = new Set()
  const isFilled = element => getComputedStyle(element).backgroundColor !== "rgba(0, 0, 0, 0)"
  const nameOf = element => `<${element.localName} class="${element.getAttribute("class") ?? ""}">`
  const overlap = (a, b) =>
    Math.min(a.right, b.right) - Math.max(a.left, b.left) > 0.5 &&
    Math.min(a.bottom, b.bottom) - Math.max(a.top, b.top) > 0.5

  // A line's box is taller than its letters.
  const words = []
  for (const walker = document.createTreeWalker(root, NodeFilter.SHOW_TEXT); walker.nextNode(); ) {
    const element = walker.currentNode.parentElement, text = walker.currentNode.data.trim()
    if (text === "" || !element.checkVisibility() || element.closest(".sr-only")) continue
    const range = new Range()
    range.selectNode(walker.currentNode)
    for (const { left, right, top, bottom, height } of range.getClientRects()) {
      words.push({ element, name: `"${text}"`, box: { left, right, top: top + height / 5, bottom: bottom - height / 5 } })
    }
  }

  // A square's figure is meant to lie on the yard, and being round, it leaves its corners clear.
  const things = [...root.querySelectorAll("*")]
    .filter(element => element.checkVisibility() && (isFilled(element) || element.matches("svg:not(.farmyard)")))
    .filter(element => !element.matches("input"))
    .map(element => {
      const { left, right, top, bottom, width } = element.getBoundingClientRect()
      const inset = element.matches(".target span") ? width * 0.15 : 0
      const box = { left: left + inset, right: right - inset, top: top + inset, bottom: bottom - inset }
      return { element, name: nameOf(element), box }
    })

  for (const [at, word] of words.entries()) {
    const others = [...words.slice(at + 1), ...things.filter(thing => !thing.element.contains(word.element))]
    for (const other of others) {
      if (overlap(word.box, other.box)) faults.add(`${word.name} runs into ${other.name}`)
    }

    // A square's figure is framed by its disc, which may stand aside from the square.
    for (let frame = word.element; frame !== document.body; frame = frame.parentElement) {
      if (!isFilled(frame) && !frame.matches("button:not(.target), svg, .score")) continue
      const { left, right } = frame.getBoundingClientRect()
      if (word.box.left < left - 0.5 || word.box.right > right + 0.5) faults.add(`${word.name} sticks out of ${nameOf(frame)}`)
    }
  }

  const drops = things.filter(thing => thing.element.matches(".drops svg"))
  for (const drop of drops) {
    const others = things.filter(thing => !thing.element.contains(drop.element))
    if (drop.box.right - drop.box.left < 10) faults.add("a drop is squeezed")
    for (const other of others) {
      if (overlap(drop.box, other.box)) faults.add(`a drop runs into ${other.name}`)
    }
  }

  for (const pane of [document.documentElement, root]) {
    if (pane.scrollWidth > pane.clientWidth) faults.add(`${nameOf(pane)} scrolls sideways`)
  }

  return [...faults]
}

const phones = [320, 360, 390].flatMap(width => [[width, 800, 16], [width, 800, 20]])

// Each layout is at its tightest just past a breakpoint, so the widths are close together, and
// closest on phones. A short window makes the yard small.
const widths = [320, 340, 360, 375, 384, 390, 412, 430, 450, 480, 520, 600, 768, 800, 864, 960, 1024, 1152, 1296, 1440]
const everySize = [16, 18, 20].flatMap(textSize => widths.map(width => [width, textSize === 18 ? 800 : 600, textSize]))

async function expectLegible(tab, sizes) {
  const faults = []
  for (const [width, height, textSize] of sizes) {
    await tab.resize(width, height, textSize)
    const found = await tab.run(findFaults)
    if (found.length > 0) faults.push(`${width} by ${height} at ${textSize} px: ${found.slice(0, 4).join("; ")}`)
  }

  assert.ok(faults.length === 0, faults.slice(0, 6).join("\n"))
}

await runTests({
  ...Object.fromEntries(screenTitles.map(title => [
    `${title} can be read at every size`,
    () => checkScreen(title, tab => expectLegible(tab, everySize)),
  ])),

  async "the scoreboard can be read on a phone"() {
    const tab = await openGame(firstTurns(20))
    assert.deepEqual(await tab.texts(".score :is(small, strong), .inkstand p"), ["You", "10", "Goose’s quill, 1 turn left", "Goose", "16"])
    assert.equal((await tab.texts(".drops svg")).length, 6)
    await expectLegible(tab, phones)
  },

  async "so can each card of a new game"() {
    const tab = await openGame(firstTurns(20))
    await tab.click("New game")
    await tab.waitFor("The Millpond")
    await expectLegible(tab, phones)
  },

  async "so can a draft in a second try, whose scores, yard and buttons are in view together"() {
    const tab = await openGame(firstTurns(26))
    await tab.resize(390, 800, 16)
    await tab.click(...clicksToRetry(23))
    await tab.click("Revise line 18")
    await tab.until(() => [...document.querySelectorAll(".scoreboard, .playfield, .yard-label, #yard-buttons button")]
      .map(element => element.getBoundingClientRect())
      .every(box => box.top >= 0 && box.bottom <= innerHeight))
    assert.deepEqual(await tab.texts(".yard-label, .retry-label"), ["The yard before line 18", "Second try, from turn 23"])
    assert.deepEqual(await tab.texts(".score :is(strong, b)"), ["11", "13", "14", "13"])
    await expectLegible(tab, phones)
  },
})
