// One of each kind of screen that the page can show.
import { openGame } from "./browser.mjs"
import { clicksToRetry, clicksToReview, firstTurns, rout } from "./games.mjs"

// Each opens its saved `turns` and makes its `clicks`, if it has any. It's ready once the words in
// `readyWhen` show.
const screens = {
  "a fresh game": { readyWhen: "How It Goes" },
  "the Rules": { clicks: ["Rules"], readyWhen: "The Rules" },
  "a new game": { turns: firstTurns(20), clicks: ["New game"], readyWhen: "The Millpond" },
  "another opponent": { turns: firstTurns(20), clicks: ["Change opponent"], readyWhen: "Another Opponent" },
  "a capture under the yard's label": {
    turns: ["gray 3 north", "red 1 east", "gray 2 north", "white 1 south", "gray 1 south", "white 1 north"],
    clicks: ["Revise line 5", "Gray piece, two steps east"],
    readyWhen: "red captured",
  },
  "a capture under a piece's tag": {
    turns: ["gray 3 north", "red 1 south", "gray 1 north", "gold 2 west"],
    readyWhen: "Your turn",
  },
  "a hopeless order": { turns: rout, readyWhen: "No order" },
  "the owl's counsel": { turns: firstTurns(22), clicks: ["Ask the owl"], readyWhen: "wisest" },
  "a finished game": { turns: firstTurns(26), readyWhen: "The goose wins" },
  "a review": { turns: firstTurns(26), clicks: clicksToReview(23), readyWhen: "4 slips" },
  "a draft in a second try": {
    turns: firstTurns(26),
    clicks: [...clicksToRetry(23), "Revise line 18", "Gray piece, three steps north"],
    readyWhen: "You’d hold",
  },
  "a replay in a second try": {
    turns: firstTurns(26),
    clicks: [...clicksToRetry(23), "Revise line 5", "Blue piece", "Blue piece, two steps south", "Rewrite history"],
    readyWhen: "Replaying line",
  },
}

export const screenTitles = Object.keys(screens)

// The screen's timers are stopped, so that it stays as it is while it's checked.
export async function checkScreen(title, check) {
  const { turns = [], clicks = [], readyWhen } = screens[title]
  const tab = await openGame(turns)
  await tab.click(...clicks)
  await tab.waitFor(readyWhen)
  await tab.run(() => { for (let id = setTimeout(() => {}); id > 0; id--) clearTimeout(id) })
  await check(tab)
  await tab.waitFor(readyWhen)
  await tab.close()
}
