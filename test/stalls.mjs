#!/usr/bin/env node
// The goose and the owl give their usual answers when the network stalls after the page has loaded.
import assert from "node:assert/strict"
import { setTimeout as sleep } from "node:timers/promises"
import { firstTurns, openGame, runTests } from "./support/browser.mjs"

// Each has its saved turns, what's clicked, the words that show with the answer, and where that is.
const goose = [[], ["Gray piece, two steps north"], "The goose wrote", ".entry .order"]
const counsel = [firstTurns(8), ["Ask the owl"], "wisest", ".suggestion"]
const verdict = [firstTurns(26), ["Go over the game"], "4 slips", ".slip"]

const everyRequest = () => true

async function ask([turns, clicks, words, selector], holds) {
  const tab = await openGame(turns)
  tab.site.holds = holds
  await tab.click(...clicks)
  const start = Date.now()
  await tab.waitFor(words)
  return { tab, time: Date.now() - start, answer: await tab.texts(selector) }
}

// Once the requests get through, nothing may change.
async function expectUsualAnswer(question, holds) {
  const usual = await ask(question, () => false)
  const { tab, time, answer } = await ask(question, holds)
  assert.deepEqual(answer, usual.answer)
  assert.ok(time <= usual.time + 5000, `it took ${time} ms, and usually takes ${usual.time}`)

  const page = await tab.texts("main")
  tab.site.release()
  await sleep(1500)
  assert.deepEqual(await tab.texts("main"), page)
  return tab
}

await runTests({
  async "the goose answers once, though every request hangs"() {
    const tab = await expectUsualAnswer(goose, everyRequest)
    assert.deepEqual(await tab.texts(".entry .order"), ["Gray piece, two steps north.", "White piece, three steps south."])
    await tab.waitFor("Your turn.")
  },

  "the owl gives its counsel": () => expectUsualAnswer(counsel, everyRequest),
  "the owl finds the same slips": () => expectUsualAnswer(verdict, everyRequest),
})
