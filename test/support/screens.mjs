// One of each kind of screen that the page can show.
import { firstTurns, openGame } from "./browser.mjs"

const rout = [
  "gray 1 east", "gold 3 south", "blue 1 east", "gold 2 south", "plum 1 east", "gold 2 west",
  "plum 3 north", "white 2 south",
]

const toTurn23 = ["Go over the game", ...Array(23).fill("Next turn")]
const secondTry = [...toTurn23, "Try this turn again"]

// Each has its saved turns, what's clicked, and some words that show once it's ready.
const screens = {
  "a fresh game": [[], [], "How It Goes"],
  "the Rules": [[], ["Rules"], "The Rules"],
  "a new game": [firstTurns(20), ["New game"], "The Millpond"],
  "another opponent": [firstTurns(20), ["Change opponent"], "Another Opponent"],
  "a capture under the yard's label": [
    ["gray 3 north", "red 1 east", "gray 2 north", "white 1 south", "gray 1 south", "white 1 north"],
    ["Revise line 5", "Gray piece, two steps east"],
    "red captured",
  ],
  "a capture under a piece's tag": [["gray 3 north", "red 1 south", "gray 1 north", "gold 2 west"], [], "Your turn"],
  "a hopeless order": [rout, [], "No order"],
  "the owl's counsel": [firstTurns(22), ["Ask the owl"], "wisest"],
  "a finished game": [firstTurns(26), [], "The goose wins"],
  "a review": [firstTurns(26), toTurn23, "4 slips"],
  "a draft in a second try": [firstTurns(26), [...secondTry, "Revise line 18", "Gray piece, three steps north"], "You’d hold"],
  "a replay in a second try": [
    firstTurns(26),
    [...secondTry, "Revise line 5", "Blue piece", "Blue piece, two steps south", "Rewrite history"],
    "Replaying line",
  ],
}

export const screenTitles = Object.keys(screens)

// The screen's timers are stopped, so that it stays as it is while it's checked.
export async function checkScreen(title, check) {
  const [turns, clicks, words] = screens[title]
  const tab = await openGame(turns)
  await tab.click(...clicks)
  await tab.waitFor(words)
  await tab.run(() => { for (let id = setTimeout(() => {}); id > 0; id--) clearTimeout(id) })
  await check(tab)
  await tab.waitFor(words)
  await tab.close()
}
