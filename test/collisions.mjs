#!/usr/bin/env node
// A change of opponent in one tab, just as the goose answers in another.
import assert from "node:assert/strict"
import { setTimeout as sleep } from "node:timers/promises"
import { firstTurns, openGame, runTests } from "./support/browser.mjs"

const answers = ["White piece, two steps south.", "Gold piece, three steps west."]

// Runs in the page, and notes whatever line 7 shows.
function watchLine7() {
  window.shown = new Set()
  new MutationObserver(() => {
    const order = document.querySelectorAll(".entry .order")[6]
    if (order) shown.add(order.textContent)
  }).observe(document.body, { subtree: true, childList: true, characterData: true })
}

// Two saves usually have to come within a few milliseconds to collide. This allows them 60.
function slowSaves() {
  const save = Storage.prototype.setItem
  Storage.prototype.setItem = function (...entry) {
    for (const end = Date.now() + 60; Date.now() < end; );
    save.apply(this, entry)
  }
}

async function expectChangeAndOneAnswer(tabs) {
  for (const tab of tabs) await tab.waitFor("The goose wrote")
  await sleep(1500)
  const shown = new Set((await Promise.all(tabs.map(tab => tab.run(() => [...shown])))).flat())
  assert.ok(shown.size === 1 && answers.some(answer => shown.has(answer)), `line 7 showed ${[...shown]}`)
  for (const isReloaded of [false, true]) {
    for (const tab of tabs) {
      if (isReloaded) await tab.load()
      assert.deepEqual(await tab.texts(".effort b"), ["The Gosling"])
      assert.deepEqual((await tab.texts(".entry .order")).slice(6), [...shown])
    }
  }

  await tabs[0].close()
}

// The goose answers a little over 900 ms after the order.
async function changeAfter(delay) {
  const player = await openGame(firstTurns(6)), changer = await player.another()
  for (const tab of [player, changer]) {
    await tab.run(watchLine7)
    await tab.run(slowSaves)
  }

  await changer.click("Change opponent", "The Gosling")
  await player.click("Blue piece", "Blue piece, two steps north")
  await sleep(delay)
  await changer.click("Change")
  await expectChangeAndOneAnswer([player, changer])
}

// The first tab gets no worker, and its search holds it up for 4 s, as it might on a slow phone.
// Meanwhile another is opened, changes the bird and answers.
async function changeDuringSearch() {
  const player = await openGame(firstTurns(6))
  await player.run(watchLine7)
  player.site.holds = () => true
  const searching = player.run(() => new Promise(resolve => {
    const later = setTimeout
    window.setTimeout = (work, delay) => delay < 2000 ? later(work, delay) : later(() => {
      resolve()
      later(() => {
        for (const end = Date.now() + 4000; Date.now() < end; );
        work()
      })
    }, delay)
  }))

  await player.click("Blue piece", "Blue piece, two steps north")
  await searching
  player.site.release()
  const changer = await player.another()
  await changer.run(watchLine7)
  await changer.click("Change opponent", "The Gosling", "Change")
  await expectChangeAndOneAnswer([player, changer])
}

await runTests({
  "the change holds and the answer stands, while a tab is busy searching": changeDuringSearch,
  ...Object.fromEntries([800, 840, 870, 890, 910, 930, 960, 1000].map(delay => [
    `the change holds and the answer stands, with a press after ${delay} ms`,
    () => changeAfter(delay),
  ])),
})
