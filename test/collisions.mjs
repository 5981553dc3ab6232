#!/usr/bin/env node
// A change of opponent in one tab, just as the goose answers in another.
import assert from "node:assert/strict"
import { setTimeout as sleep } from "node:timers/promises"
import { openGame, runTests } from "./support/browser.mjs"
import { firstTurns } from "./support/games.mjs"

const answers = ["White piece, two steps south.", "Gold piece, three steps west."]

// Runs in the page, and notes whatever line 7 shows.
function watchLine7() {
  window.shown = new Set()
  new MutationObserver(() => {
    const order = document.querySelectorAll(".entry .order")[6]
    if (order) shown.add(order.textContent)
  }).observe(document.body, { subtree: true, childList: true, characterData: true })
}

// Two saves usually have to come within a few milliseconds to collide. This allows them 60.
function slowSaves() {
  const save = Storage.prototype.setItem
  Storage.prototype.setItem = function (...entry) {
    for (const end = Date.now() + 60; Date.now() < end; );
    save.apply(this, entry)
  }
}

async function expectChangeAndOneAnswer(tabs) {
  for (const tab of tabs) await tab.waitFor("The goose wrote")
  await sleep(1500)
  const shown = new Set((await Promise.all(tabs.map(tab => tab.run(() => [...shown])))).flat())
  assert.ok(shown.size === 1 && answers.some(answer => shown.has(answer)), `line 7 showed ${[...shown]}`)
  for (const isReloaded of [false, true]) {
    for (const tab of tabs) {
      if (isReloaded) await tab.load()
      assert.deepEqual(await tab.texts(".effort b"), ["The Gosling"])
      assert.deepEqual((await tab.texts(".entry .order")).slice(6), [...shown])
    }
  }

  await tabs[0].close()
}

// The goose answers a little over 900 ms after the order.
async function changeAfter(delay) {
  const player = await openGame(firstTurns(6)), changer = await player.another()
  for (const tab of [player, changer]) {
    await tab.run(watchLine7)
    await tab.run(slowSaves)
  }

  await changer.click("Change opponent", "The Gosling")
  await player.click("Blue piece", "Blue piece, two steps north")
  await sleep(delay)
  await changer.click("Change")
  await expectChangeAndOneAnswer([player, changer])
}

// The page waits this long for a worker, and then searches on its own thread. It's
// `worker_patience`, in site/src/state/thinking.stet.
const workerPatience = 3000

// Runs in the page, and holds its thread up for `searchTime` as it gives up on a worker, as a long
// search would. The page has no hook for that moment, so this goes by the timer that waits for the
// worker, and no other is set for nearly so long. It resolves just before the thread is held.
function slowOwnSearch(workerPatience, searchTime) {
  const later = window.setTimeout
  const isWaitForWorker = delay => Math.abs(delay - workerPatience) < 100
  return new Promise(resolve => {
    window.setTimeout = (work, delay) => {
      if (!isWaitForWorker(delay)) return later(work, delay)
      return later(() => {
        resolve()
        later(() => {
          for (const end = Date.now() + searchTime; Date.now() < end; );
          work()
        })
      }, delay)
    }
  })
}

// The first tab gets no worker, and its search holds it up for 4 s, as it might on a slow phone.
// Meanwhile another is opened, changes the bird and answers.
async function changeDuringSearch() {
  const player = await openGame(firstTurns(6))
  await player.run(watchLine7)
  player.site.holds = () => true
  const searching = player.run(slowOwnSearch, workerPatience, 4000)
  await player.click("Blue piece", "Blue piece, two steps north")
  await searching
  player.site.release()
  const changer = await player.another()
  await changer.run(watchLine7)
  await changer.click("Change opponent", "The Gosling", "Change")
  await expectChangeAndOneAnswer([player, changer])
}

await runTests({
  "the change holds and the answer stands, while a tab is busy searching": changeDuringSearch,
  ...Object.fromEntries([800, 840, 870, 890, 910, 930, 960, 1000].map(delay => [
    `the change holds and the answer stands, with a press after ${delay} ms`,
    () => changeAfter(delay),
  ])),
})
