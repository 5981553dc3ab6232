# The Goose Revises History

This is a small capture game whose written record can be amended. You are a scribe, and you and a goose want the same farmyard. Every move is written down as an order, such as *Gray piece, two steps north*. Whoever has the quill may rewrite an earlier order of their own, and everything after it has to happen again. The side that holds more squares after 20 lines wins.

## Starting it

The game is a web page that's written in Stet. You need Stet, and Node 22.15 or later. Run this command, and then open http://127.0.0.1:8080.

    stet run --watch

To publish it, run `stet release`, which writes the site to site/dist. Stet's pages are experimental, and this one has only been tried in Chromium.

## How to play

To move, pick one of your pieces and then a numbered square. To revise, click one of your lines in the record while you have the quill, choose another square, and press *Rewrite history*. If you'd like advice, press *Ask the owl*. *New game* offers three yards and three opponents, and *Rules* lists the keys.

Try these four turns. They need the Goose and the Rickyard, which is how a first visit begins.

1. Pick blue, and move it two steps north. The goose moves white three steps south.
2. Move blue one step north. The goose moves gold three steps south.
3. Move blue three steps east. The goose rewrites line 4 as *Gold piece, two steps south*. Gold now stands in blue's way, so your line 5 is blotted out. You trail by 6 squares to 8, but the quill is yours.
4. Click line 3 in the record, choose the square three steps north of blue, which is marked +7, and press *Rewrite history*. Blue now passes behind gold, so line 5 is restored. When the replay ends, you lead by 11 to 6, and the goose has the quill again.

## The rules

### Orders and revisions

[The brief](SPEC.md) gives four rules.

1. The board is always the result of replaying the record from the start. When the yard is wound back for a draft or a replay, it says which line it shows.
2. The quill's holder may rewrite one earlier order of their own, and then hands the quill over.
3. A later order that has become impossible is blotted out, and returns if another revision makes it possible.
4. Revisions are limited, and the opponent judges each one through the whole remaining record.

These settle what the brief leaves open.

- The scribe moves first, and the goose has the quill first. The game ends when line 20 is written, and the side with more squares wins.
- An order moves a piece one to three steps in a straight line, and takes each square that it steps on. It's impossible if it would cross the fence, an obstacle or a piece, except that a last step onto a rival captures it.
- A side writes an impossible order only if it has no possible one. It then writes any of its 36, even for a captured piece. That *hopeless* order is blotted, but a revision can bring it back.
- A revision takes a turn but no line. Its order has to be possible at that line, and different from the old one. The two sides share ink for six.
- The quill is lent for three of its holder's turns, and then passes on even if it's unused. Without this, a side that looked ahead usually kept it all game.

### Taking a turn

- To write a hopeless order, choose a piece, its steps and a direction, and press *Write a hopeless order*. On each turn, the choice starts at *Gray piece, one step north*.
- In a draft of a revision, each square shows what going there would do to your lead today, and the scoreboard gives today's score beside the wound-back one. Nothing changes until you press *Rewrite history*.
- No turn is taken while a different order is on show. If you're previewing another square when you press Enter or *Rewrite history*, that press only brings your own choice back into view.
- *Two Histories* shows the old record and the new one together, for a draft or for any revision so far. Its slider steps through both.
- On any turn of yours, the owl runs the goose's search for you, two turns ahead. It offers its best order, hopeless or not, and its best revision, and calls the better one the wisest. Pressing one only puts it on show.

### The opponent

- The Gosling, the Goose and the Old Gander look one, two and three turns ahead. Their ties are settled by a seed that's saved with the game, so a reload doesn't change an answer.
- The margin names the present bird, and counts what it weighed for a fresh answer. Only the tab that saved that answer shows its count, and only until it's reloaded.
- *Change opponent* is beside that name at every moment of an unfinished game. Its dialog opens with the present bird chosen, and *Change* confirms another. *Not now*, Escape or confirming the present bird changes nothing. Play goes on behind the dialog, which closes if the game ends.
- A change is free, and may be made any number of times. It alters nothing that has been played, and drafts stay open in every tab.
- The new bird takes the goose's next turn, even if the last one had begun to think about it. The margin names and describes it at once, and doesn't credit it with what the last one weighed.
- *Play again* and *Try this turn again* use the bird that finished the game. *New game* opens with the present one chosen.

### Going over a game

- A finished game offers *Go over the game*. Turns are numbered from 1, counting both sides' orders and revisions. *Previous turn*, *Next turn*, a slider and the left and right arrows move through them, without replays. *Done* or Escape leaves.
- Each turn is shown as the game stood just after it, with nothing of later revisions. A chart gives your lead after each turn, and marks revisions and slips.
- This review saves nothing, and affects no other tab. It closes if another tab changes the game, or if you reload.
- The owl weighs each of your turns against the one that it would have called wisest then, counting pieces as well as squares. One that falls short by two squares or more is a *slip*, and the shortfall is its cost.
- With two lines or fewer left, a turn is a slip only if the owl saw a sure win and this wasn't one. A win is sure if the turn wins at once, or if every reply ends the game in your favor. *A sure win passed up* has no figure, and is worse than any other slip.
- Slips are listed worst first, and the earlier on a tie. Pressing one shows its turn.

### Second tries

- In a review, *Try this turn again* resumes play from just before any turn of yours. That second try is marked on the yard and in the result, and is saved, shared and gone over like any game.
- The first game is kept, through reloads and tries begun from other tries. *Back to the first game* drops the try, and restores that game with its own bird. *New game* and *Play again* drop both.
- As long as you repeat the first game's turns, the goose repeats its answers, whichever bird gave them. A change of opponent ends that for the rest of the try. Each further try then repeats the one that it was begun from, in place of the first game.
- A repeated answer has no count. In every tab, the margin says *That answer is repeated from the earlier game*, until the goose answers afresh or you change the opponent.

### Saving, tabs and replays

- Each turn and each change of opponent is saved in the browser, and every tab shares the game. Games that earlier releases saved can be played, gone over and tried again like any other.
- Each open tab replays a revision, whichever one made it. So does a tab that's opened or reloaded before the goose has answered yours.
- A replay runs to its end unless you skip it, take a turn, start a new game or a second try, or go back to the first game. Neither of the last two sets off a replay, and a change of opponent neither ends one nor sets one off.
- A tab that's behind shows the goose's answer once its own replay is over, unless you skipped to that answer in another. So it may show the last bird's answer after a change of opponent.
- If the goose answers in one tab at the very instant of a change in another, the change holds and the answer stands, though it may be the last bird's. Even a change that collides with the game's last line holds, and the new bird then counts as the one that finished the game.

A browser has no lock on its storage, which leaves four limits.

- If two tabs save within a few milliseconds, a turn of yours, a new game, a second try or a press of *Back to the first game* may be lost, with no warning. Every tab plays for the goose, so its turn isn't lost.
- A change of opponent has a key of its own, so it and a turn can't overwrite each other. But it can be lost if, within a few milliseconds, another tab makes a change too, starts a game or a try, or goes back to the first game.
- A tab that's frozen or held up just as it answers may not hear of another's save for longer than the goose's pause of 0.9 seconds. It can then replace an answer that has been shown with another bird's, and any later turns are lost. The change still holds, and the tabs end up agreeing.
- A tab that still runs a release from before that key doesn't see a change until the next turn is saved, and so may answer as the last bird. Reloading it ends that.

### The page

- The goose and the owl think in a worker, so the page isn't held up. A worker's script comes over the network. If one hasn't started in three seconds, that search runs on the page's own thread, and gives the same answer.
- The page scrolls only for what you do. Opening a draft, or pressing a suggestion or a slip, brings the yard and its buttons into view, or the yard first if the window is too short for both. A draft brings the scoreboard too, if there's room. Asking the owl brings its answer into view.
- On a phone, the record comes straight after the yard's buttons, or after the chart in a review.
- Every word is whole and uncovered from 320 pixels wide upward, with text of 16 to 20 pixels, and nothing scrolls sideways. A blot falls on its line's portrait. Where there's little room, the ink has a row of its own, the yard's labels stand outside its fence, and a dialog's cards are stacked.
- With forced colors, as in high contrast, a chosen card has a thick border, the record's current line is outlined, and the ink, blots and charts take the theme's colors.

## What's proved

`stet prove` proves these of the code in site/src/rules, for every game and for calls that return.

**The game**

- A game starts with an empty record, three squares each, the scribe to move and the goose holding the quill. Its board is always the replay of its record.
- An order is blotted exactly when it's impossible at its line, and the reason that's given is the first thing in its way. Putting a rewritten line back restores every later line.
- A blotted order changes nothing. Any other takes just the squares that it steps on, and captures only a piece that it lands on. No two pieces share a square, and nobody holds an obstacle.
- A turn is accepted exactly when the rules allow it. A revision changes one line and hands over the quill, an unused quill passes on when its loan ends, and the ink is never overdrawn.
- Nobody can alter a rival's order or write one in a rival's name. A revision never ends the game, and a game that isn't over always has a legal turn.
- A score counts each square that a side holds, and the side with more at the end wins. No order costs its own side a square, or gains more squares than it has steps.
- A revision's swing is the change in its author's lead between the ends of its two histories. The later lines that it's said to blot or restore, and the pieces that it's said to cost or save, are exactly those that differ between them. Taking it back reverses all of these.

**The saved game**

- The game is what comes of playing the saved turns in order. Each revision is listed once, with the histories from just before and just after it. A game that's cut short for a review is just as it stood then, and so is each lead for the chart.
- A turn is added exactly when it's legal and the save hasn't changed since the turn was chosen. It leaves the earlier turns, the yard, the opponent and the seed alone.
- A save is accepted exactly when it holds a game by the rules, and such a game reads back as it was written. A second try also needs a finished first game by the rules, all the turns from before it began, and only legal answers for the goose to repeat. No damage to a save crashes the reading.

**Second tries and changes of opponent**

- A try begins exactly when the game is finished, the turn was yours, and the save hasn't changed since the review began. It has the turns before that one, and the same yard, opponent and seed, and goes on by the same rules.
- No turn, further try or change of opponent alters the first game or its bird. Going back restores that game, finished, unless another tab has dropped the try or replaced the game.
- The goose has an answer to repeat exactly when the try has followed the earlier game so far, and its opponent hasn't been changed. That answer is legal. An answer counts as repeated exactly when it's that one, and does until the goose's next. None does just after a try begins, or after a change.
- A change is made exactly when the chosen bird is another one and the game isn't finished. It affects no game with another yard or seed, and no try from another turn.
- A change gives the game that bird, whatever turns have been saved meanwhile. It leaves the yard, the seed and every turn as they were, and the game can still be saved and read back.

**When a replay should end**

- The goose's answer in another tab ends a replay only if you skipped to it. A turn of yours, another game or a try from another turn always does, and a change of opponent never does.
- Starting a try ends a replay, and neither that nor going back leaves a revision to replay.

**The search and the owl**

- The search weighs every legal order and revision, and nothing else. It finds the best of each and its worth, just as trying every reply for as many turns ahead would. Each board is judged by the replay of the whole amended record. rules/minimax.stet says what a board is worth, and that a win outweighs any lead.
- Unless it's repeating an answer, each bird chooses the best legal turn as far ahead as it looks, with a bonus of two squares for revising if it's the Goose. One that could win with the last line either does so, or revises and leaves you no winning reply.
- A bird always comes up with a turn unless the game is over. The search ends, and doesn't crash unless it runs out of stack or memory.
- The owl lists each of your slips once, and nothing else, with its cost once the goose has made its best reply. The worst is first, and the earlier on a tie.
- The turn that it prefers is the one that its counsel calls wisest there. That turn was legal, none was worth more, and it's worth more than yours. A turn that it takes for a sure win wins at once, or after any reply.

The compiler also checks that only `session.play`, `session.start`, `session.change_opponent`, `session.try_again` and `session.go_back` write to the browser's storage, that only `session.start` draws a random number, and that only `thinking.aside` uses a worker.

The proofs about the search and about saved text rely on Stet's libraries, parts of which are assumed and not proved. A caller that passes an illegal turn to `Game.after`, or a line that isn't in the record, is stopped by a check at run time.

## What's only tested

- The proofs end at rules/. That state/ and views/ call the right function with the right values is only tested, and so is everything that's drawn, worded, clicked or scrolled. That includes the example above.
- The claims take the tables and constants as given: the compass, the homes, the obstacles, the 20 lines, six revisions and three-turn loan, how far each bird and the owl look, and the bonus for revising. They also share one-line helpers with the code, such as `Board.place` and `Order.side`.
- In three whole games, the drawn yard is compared with a separate model that replays the words of the drawn record, after every round, in every draft and at each line of every replay. So are a draft's score and swing. Each turn of one review is compared with a page whose game has got no further.
- The page offers just the turns that the rules allow, including all 36 hopeless orders, and takes none while a different order is on show.
- The page plays the present bird, with the same answer in every tab, and never plays a turn that was thought out for another game. It repeats answers in a second try. The margin tells the truth about each answer, and counts no turn twice.
- The owl favors the better of its suggestions, weighs a game without holding up the page, and shows its slips for that game alone.
- Each tab starts and ends its replays, and keeps or closes its draft and its review, as the rules say, whenever tabs are opened, reloaded or closed.
- Storage is tested with damaged saves, with no room, and with two tabs whose saves collide. That the page saves a change of opponent apart from the turns is only tested.
- On a stalled network, the goose and the owl give their usual answers at most five seconds late. On a working one, the page's own thread doesn't search.
- Words are checked on twelve screens, at twenty widths and three sizes of text, in the font that the test's browser has. Forced colors are checked as Chromium emulates them.

## The code

| In site/src | What's there |
|-|-|
| rules/ | The game, the saved diary, the search and the owl's verdict, with their claims. Read board, history and game first. The search is proved against minimax |
| state/ | What the page knows. Read session first, which ties saves, replay, going_over and goose together. hand has your unfinished turn, and phase says what the page is doing |
| views/ | The drawings and panels, each with its own styles |
| words.stet, remarks.stet | The wording of the record, and the goose's opinions |
| *.tests | The page's tests, by subject. Their helpers are in pages.tests, and the sample games are in rules/samples.tests |

A change has to pass `stet prove --thorough` and `stet test --thorough --scripts`, which take about ten minutes. A page test can't set the size of text, force colors, stall a worker or give each tab a thread of its own, so the scripts in test/ do those on the built site, in Chromium.

The page uses Stet's look, icons, dialogs, tabs and shortcuts. It leaves three parts that might seem to fit. Neither the record nor the owl's slips are an extra/data_table, since each is a list whose order is fixed, and a slip is one button. The histories aren't an extra/diff_view, since their text differs by one line and it's the boards that matter. There's no extra/undo, since the quill is meant to be the only way back during a game, and a review or a second try only needs the saved turns.
