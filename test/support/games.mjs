// Sample games, which are the same as in site/src/rules/samples.tests, and ways through them.

const squandered = [
  "gray 2 north", "white 3 south", "blue 3 north", "white 2 south", "plum 1 east",
  "4: gold 3 south", "plum 2 north", "gold 3 west", "plum 3 north", "gold 2 east", "blue 1 south",
  "2: gold 1 south", "plum 3 west", "red 1 east", "blue 3 north", "gold 3 east", "10: blue 1 north",
  "red 3 east", "blue 3 east", "gold 3 north", "gray 3 east", "7: gold 1 south", "5: blue 2 south",
  "9: red 1 south", "plum 3 west", "red 3 south",
]

// The squandered game is finished after 26.
export const firstTurns = count => squandered.slice(0, count)

export const rout = [
  "gray 1 east", "gold 3 south", "blue 1 east", "gold 2 south", "plum 1 east", "gold 2 west",
  "plum 3 north", "white 2 south",
]

// What to click in a finished game, to go over one of its turns or to try that turn again.
export const clicksToReview = number => ["Go over the game", ...Array(number).fill("Next turn")]
export const clicksToRetry = number => [...clicksToReview(number), "Try this turn again"]
