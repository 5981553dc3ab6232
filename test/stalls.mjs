#!/usr/bin/env node
// The goose and the owl give their usual answers when the network stalls after the page has loaded.
import assert from "node:assert/strict"
import { setTimeout as sleep } from "node:timers/promises"
import { openGame, runTests } from "./support/browser.mjs"
import { firstTurns } from "./support/games.mjs"

// Each question opens its saved `turns` and makes its `clicks`. Once the words in `readyWhen` show,
// its answer is the text of whatever matches `answerIn`.
const goose = { turns: [], clicks: ["Gray piece, two steps north"], readyWhen: "The goose wrote", answerIn: ".entry .order" }
const counsel = { turns: firstTurns(8), clicks: ["Ask the owl"], readyWhen: "wisest", answerIn: ".suggestion" }
const verdict = { turns: firstTurns(26), clicks: ["Go over the game"], readyWhen: "4 slips", answerIn: ".slip" }

// The owl is still waiting when the goose begins to.
const overlap = { ...goose, clicks: ["Ask the owl", ...goose.clicks] }

// As on a slow device, a worker that has started takes this much longer over each job.
const slowWorkers = (tab, delay) => tab.run(delay => {
  const post = Worker.prototype.postMessage
  Worker.prototype.postMessage = function (...message) {
    setTimeout(() => post.apply(this, message), this.hasStarted ? delay : 0)
    this.hasStarted = true
  }
}, delay)

const working = () => {}
const stalls = {
  "every request hangs": ({ site }) => { site.holds = () => true },
  "only the next one hangs": ({ site }) => { let count = 0; site.holds = () => count++ === 0 },
  "requests get through after 4 s": ({ site }) => { site.holds = () => true; setTimeout(site.release, 4000) },
}

async function ask({ turns, clicks, readyWhen, answerIn }, setUp) {
  const tab = await openGame(turns)
  await setUp(tab)
  await tab.click(...clicks)
  const start = Date.now()
  await tab.waitFor(readyWhen)
  return { tab, time: Date.now() - start, answer: await tab.texts(answerIn) }
}

// How many calls the page's own thread makes for a verdict.
async function countCalls(setUp) {
  const { tab } = await ask(verdict, async tab => {
    await tab.send("Profiler.enable")
    await tab.send("Profiler.startPreciseCoverage", { callCount: true })
    await setUp(tab)
  })
  const { result } = await tab.send("Profiler.takePreciseCoverage")
  return result.flatMap(script => script.functions).reduce((sum, { ranges }) => sum + ranges[0].count, 0)
}

// Once the requests get through, nothing may change.
async function expectUsualAnswer(question, stall) {
  const usual = await ask(question, working)
  await usual.tab.close()
  const { tab, time, answer } = await ask(question, stall)
  assert.deepEqual(answer, usual.answer)
  assert.ok(time <= usual.time + 5000, `it took ${time} ms, and usually takes ${usual.time}`)

  const page = await tab.texts("main")
  tab.site.release()
  await sleep(1500)
  assert.deepEqual(await tab.texts("main"), page)
  return tab
}

await runTests({
  async "the goose answers once, though every request hangs"() {
    const tab = await expectUsualAnswer(goose, stalls["every request hangs"])
    assert.deepEqual(await tab.texts(".entry .order"), ["Gray piece, two steps north.", "White piece, three steps south."])
    await tab.waitFor("Your turn.")
  },

  ...Object.fromEntries(Object.entries({ goose, counsel, verdict, overlap }).flatMap(([name, question]) =>
    Object.entries(stalls).map(([title, stall]) => [`${name}: ${title}`, () => expectUsualAnswer(question, stall)]))),

  "a second worker's request hangs while the first is busy": () => expectUsualAnswer(overlap, tab => {
    let count = 0
    tab.site.holds = () => count++ > 0
    return slowWorkers(tab, 1200)
  }),

  async "with a working network, the page's own thread doesn't search, however long that takes"() {
    const [searching, ...others] = await Promise.all(
      [stalls["every request hangs"], working, tab => slowWorkers(tab, 6000)].map(countCalls),
    )
    assert.ok(others.every(calls => calls < searching / 2), `it made ${others} calls, and ${searching} to search`)
  },
})
