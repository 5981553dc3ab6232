#!/usr/bin/env node
// The goose and the owl give their usual answers when the network stalls after the page has loaded.
import assert from "node:assert/strict"
import { setTimeout as sleep } from "node:timers/promises"
import { firstTurns, openGame, runTests } from "./support/browser.mjs"

// Each has its saved turns, what's clicked, the words that show with the answer, and where that is.
const goose = [[], ["Gray piece, two steps north"], "The goose wrote", ".entry .order"]
const counsel = [firstTurns(8), ["Ask the owl"], "wisest", ".suggestion"]
const verdict = [firstTurns(26), ["Go over the game"], "4 slips", ".slip"]

// The owl is still waiting when the goose begins to.
const overlap = [[], ["Ask the owl", ...goose[1]], ...goose.slice(2)]

const working = () => {}
const stalls = {
  "every request hangs": ({ site }) => { site.holds = () => true },
  "only the next one hangs": ({ site }) => { let count = 0; site.holds = () => count++ === 0 },
  "requests get through after 4 s": ({ site }) => { site.holds = () => true; setTimeout(site.release, 4000) },
}

async function scriptTime(tab) {
  const { metrics } = await tab.send("Performance.getMetrics")
  return metrics.find(metric => metric.name === "ScriptDuration").value
}

// `work` is how long the page's own thread ran scripts while it waited.
async function ask([turns, clicks, words, selector], setUp) {
  const tab = await openGame(turns)
  await setUp(tab)
  await tab.send("Performance.enable", { timeDomain: "threadTicks" })
  await tab.click(...clicks)
  const start = Date.now(), before = await scriptTime(tab)
  await tab.waitFor(words)
  return { tab, time: Date.now() - start, work: (await scriptTime(tab)) - before, answer: await tab.texts(selector) }
}

// Once the requests get through, nothing may change.
async function expectUsualAnswer(question, stall) {
  const usual = await ask(question, working)
  await usual.tab.close()
  const { tab, time, answer } = await ask(question, stall)
  assert.deepEqual(answer, usual.answer)
  assert.ok(time <= usual.time + 5000, `it took ${time} ms, and usually takes ${usual.time}`)

  const page = await tab.texts("main")
  tab.site.release()
  await sleep(1500)
  assert.deepEqual(await tab.texts("main"), page)
  return tab
}

// As on a slow device, a worker that has started takes longer than any wait for the network.
const slowWorkers = tab => tab.run(() => {
  const post = Worker.prototype.postMessage
  Worker.prototype.postMessage = function (...message) {
    setTimeout(() => post.apply(this, message), this.hasStarted ? 6000 : 0)
    this.hasStarted = true
  }
})

await runTests({
  async "the goose answers once, though every request hangs"() {
    const tab = await expectUsualAnswer(goose, stalls["every request hangs"])
    assert.deepEqual(await tab.texts(".entry .order"), ["Gray piece, two steps north.", "White piece, three steps south."])
    await tab.waitFor("Your turn.")
  },

  ...Object.fromEntries(Object.entries({ goose, counsel, verdict, overlap }).flatMap(([name, question]) =>
    Object.entries(stalls).map(([title, stall]) => [`${name}: ${title}`, () => expectUsualAnswer(question, stall)]))),

  async "with a working network, the page's own thread doesn't search, however long that takes"() {
    const searching = (await ask(verdict, stalls["every request hangs"])).work
    for (const setUp of [working, slowWorkers]) {
      const { work } = await ask(verdict, setUp)
      assert.ok(work < searching / 2, `the page worked for ${work} s, and a search takes ${searching}`)
    }
  },
})
