# The Goose Revises History

A small capture game whose written record can be amended. You are a scribe, and you and a goose want the same farmyard. Every move is written down as an order, such as *Gray piece, two steps north*. Whoever has the quill may rewrite an earlier order of their own, and everything after it has to happen again.

    stet run --watch    # serves it at http://127.0.0.1:8080
    stet release        # writes the site to site/dist

It's written in Stet, and needs Node 22.15 or later to build. Stet's pages are experimental, and this one has only been tried in Chromium.

## Playing

- **To move,** pick a piece and then a numbered square.
- **With no possible order,** choose a piece, its steps and a direction, and press *Write a hopeless order*. On each such turn, the choice starts at *Gray piece, one step north*.
- **To revise,** click one of your lines in the record while you have the quill. The yard winds back, and each square shows what going there would do to your lead today. The scoreboard gives today's score beside the wound-back one. Nothing changes until you press *Rewrite history*.
- **A blot** falls on its line's portrait, and covers none of the words.
- **No turn is taken while a different order is on show.** If you're previewing another square when you press Enter or *Rewrite history*, that press only brings your own choice back into view.
- **Two Histories** shows the old record and the new one together, for a draft or for any revision so far. Its slider steps through both.
- **Ask the owl** runs the goose's search for you, on any turn of yours. It offers its best order, hopeless or not, and its best revision, and calls one of them the wisest. Pressing one only puts it on show.
- **The goose and the owl think in a worker,** so the page isn't held up. A worker's script comes over the network. If one hasn't started in three seconds, that search runs on the page's own thread, and gives the same answer.
- **The page scrolls only for what you do.** Opening a draft or pressing a suggestion brings the yard and its buttons into view, or the yard first if the window is too short for both. A draft brings the scoreboard too, if there's room for all three. Asking the owl brings its answer into view. On a phone, the record comes straight after the yard's buttons, or after the chart in a review.
- **Every word is whole and uncovered** from 320 pixels wide upward, with text of 16 to 20 pixels, and nothing scrolls sideways. Where there's little room, the ink has a row of its own, the yard's labels stand outside its fence, and a dialog's cards are stacked.
- **With forced colors,** as in high contrast, a chosen card has a thick border, the record's current line is outlined, and the ink, blots and charts take the theme's colors.
- **New game** has three yards, and three opponents who look one, two or three turns ahead. **Rules** lists the keys.

The game is saved in the browser after each turn, and is the same in every tab. Each open tab replays a revision, whichever one made it, and so does a tab that's opened or reloaded before the goose has answered yours. A replay runs to its end unless you skip it, take a turn, start a new game or a second try, or go back to the first game. So a tab that's behind shows the goose's answer once its own replay is over, unless you skipped to that answer in another. The goose's ties are settled by a seed that's saved with the game, so reloading doesn't change its answer.

## Changing the opponent

*Change opponent* is beside the bird's name at every moment of an unfinished game, even during a replay, the goose's turn or the owl's counsel.

- **It shows the three birds,** with the present one chosen. *Change* confirms. *Not now*, Escape or confirming the present bird changes nothing. Play goes on behind it, and it closes if the game ends.
- **A change is free,** and may be made any number of times. It changes who chooses the goose's coming turns, and nothing that has been played. In every tab, a draft stays open, and no replay is ended or set off.
- **The new bird takes the goose's next turn,** even if the last one had begun to think about it. The margin names and describes it at once, and doesn't credit it with what the last one weighed.
- **A change holds, and an answer stands,** even if the goose answers in another tab at that very instant. That answer may then be the last bird's, and if it ends the game, the new bird counts as the one that finished it. So a change that collides with the game's last line holds. A tab that's behind may show the last bird's answer after a change of opponent. [Where the proofs stop](#where-the-proofs-stop) has what's left.
- **The change is saved,** and shows in every tab. *Play again* and *Try this turn again* use the bird that finished the game, and *New game* opens with the present one chosen.
- **A change in a second try is for that try.** The goose stops repeating earlier answers for the rest of it, and *Back to the first game* restores that game's own bird.

## Going over a game

A finished game offers *Go over the game*, even if it was saved before the page could do that.

- **Turns** are numbered from 1, counting both sides' orders and revisions. *Previous turn*, *Next turn*, a slider and the left and right arrows move through them, without replays. *Done* or Escape leaves.
- **Each turn is shown as the game stood just after it,** with nothing of later revisions. A chart gives your lead after each turn, and marks revisions and slips.
- **Going over a game saves nothing,** and affects no other tab. It closes if another tab changes the game, or if you reload.
- **The owl weighs each of your turns** against the one that it would have called wisest then, two turns ahead, counting pieces as well as squares. One that falls short by two squares or more is a *slip*, and the shortfall is its cost.
- **With two lines or fewer left,** a turn is a slip only if the owl saw a sure win and this wasn't one. A win is sure if the turn wins at once, or if every reply ends the game in your favor. *A sure win passed up* has no figure, and is worse than any other slip.
- **Slips are listed worst first,** and the earlier on a tie. Pressing one shows its turn, and brings the yard into view.
- ***Try this turn again*** resumes play from just before any turn of yours. That second try is marked on the yard and in the result, and is saved, shared and gone over like any game. As long as you repeat the first game's turns, the goose repeats its answers, whichever bird gave them, and even in a game that was saved before there were seeds. Once you've changed the opponent in a try, each further try repeats the one that it was begun from instead.
- **Only the tab that saved a fresh answer shows its count,** and only until it's reloaded.
- **A repeated answer has no count.** In every tab, the margin names the present bird and says *That answer is repeated from the earlier game*, until the goose answers afresh or you change the opponent.
- **The first game is kept,** through reloads and tries begun from other tries. *Back to the first game* drops the try and restores it. *New game* and *Play again* drop both. Starting a try or going back sets off no replay.

## The rules

From [the brief](SPEC.md):

1. The board is always the result of replaying the record from the start. During a draft or a replay, the yard shows an earlier line of that replay, and says which.
2. The quill's holder may rewrite one earlier order of their own, and then hands the quill over.
3. A later order that has become impossible is blotted out, and returns if another revision makes it possible.
4. Revisions are limited, and the opponent judges each one through the whole remaining record.

Where the brief is silent:

- An order moves a piece one to three steps in a straight line, and takes each square that it steps on. It's impossible if it would cross the fence, an obstacle or a piece, except that a last step onto a rival captures it.
- The game ends when line 20 is written, and the side with more squares wins.
- A side with no possible order writes any of its 36 anyway, even for a captured piece. That hopeless order is blotted, but a revision can bring it back. A side that has a possible order can't write an impossible one.
- A revision takes a turn but no line. Its order has to be possible at that line, and different from the old one. The two sides share ink for six.
- The scribe moves first, and the goose has the quill first.
- **The quill is lent for three of its holder's turns, and then passes on even if it's unused.** Without this, a side that looked ahead in self-play usually kept the quill all game, and history was seldom revised.

## What's proved

`stet prove` proves these of the code in site/src/rules, for every game and for calls that return.

**The game**

- A game starts with an empty record, three squares each, the scribe to move and the goose holding the quill.
- A game's board is the replay of its record, after any orders and revisions.
- An order is blotted exactly when it's impossible on the board that the lines above it lead to, and the reason that's given is the first thing in its way. Putting a rewritten line back restores every later line.
- A blotted order changes nothing. Any other takes just the squares that it steps on, and captures only a piece that it lands on. No two pieces share a square, and nobody holds an obstacle.
- A turn is accepted exactly when the rules above allow it. A revision changes one line and hands over the quill, an unused quill passes on when its loan ends, and there are never more revisions than there's ink for.
- Nobody can alter a rival's order or write one in a rival's name. A revision never ends the game, and a game that isn't over always has a legal turn.
- A score counts each square that a side holds, and the winner is the side with more once the whole record is replayed. No order costs its own side a square, or gains more squares than it has steps.

**A revision's figures**

- Its swing is the change in its author's lead between the ends of the two histories. The later lines that it's said to blot or restore, and the pieces that it's said to cost or save, are exactly those that differ between them. Taking it back reverses all of these.

**The saved game,** from which the page gets its game and its histories

- The game is what comes of playing the saved turns in order. Each revision is listed once, with the histories from just before and just after it.
- A turn is added exactly when it's legal and the save hasn't changed since the turn was chosen. It leaves the earlier turns, the yard, the opponent and the seed alone.
- A save is accepted exactly when it holds a game by the rules, and such a game reads back as it was written. A second try also needs a finished first game by the rules, all the turns from before it began, and only legal answers for the goose to repeat. No damage to a save crashes the reading.
- A game that's cut short at a turn, for going over it, is just as it stood then, with nothing of later revisions. So is each lead for the chart.
- The goose's answer in another tab is a reason to end a replay only if you skipped to that answer. A turn of yours, another game or a try from another turn always is.

**A second try**

- It begins exactly when the game is finished, the turn was yours, and the save hasn't changed since you began going over the game. It has the turns before that one, and the same yard, opponent and seed. Its turns follow the same rules as any game's.
- Neither a turn nor a further try changes the first game. Going back restores that game, finished, unless another tab has dropped the try or replaced the game.
- Starting a try is a reason to end a replay, and neither that nor going back leaves a revision to replay.
- The goose has an earlier answer to repeat exactly when the try has followed the earlier game so far, and its opponent hasn't been changed. That answer is legal. [Going over a game](#going-over-a-game) says which game is repeated.
- An answer counts as repeated exactly when it's that earlier one, and does until the goose's next. None does just after a try begins, or after a change of opponent.

**Changing the opponent**

- A change is made exactly when the chosen bird is another one and the game isn't finished. It affects no game with another yard or seed, and no try from another turn.
- It gives the game that bird, whatever turns have been saved meanwhile, and those turns stand. That the page saves changes apart from turns is only tested.
- A change leaves the yard, the seed and every turn as they were, and so the record, ink, quill and loan too. The game can still be saved and read back.
- A change doesn't count as a turn, and is never a reason to end a replay.
- In a second try, it leaves the first game and that game's bird alone, and leaves the new bird no earlier answers to repeat.

**The owl's verdict**

- It lists each slip of the scribe's once, and nothing else, with its cost in the game as it stood, once the goose has made its best reply. The worst is first, and the earlier on a tie.
- The turn that it prefers is the one that its counsel calls wisest there. That turn was legal, none was worth more, and it's worth more than the one that was played.
- A turn that it takes for a sure win wins at once, or after any reply.

**The search**

- It weighs every legal order and revision, and nothing else. It finds the best of each and its worth, just as trying every reply for as many turns ahead would (plain minimax). Each board is judged by the replay of the whole amended record. rules/minimax.stet says what a board is worth, and that a win outweighs any lead.
- Each bird chooses the best legal turn as far ahead as it looks, with a bonus of two squares for revising if it's the Goose. That doesn't cover an answer that's repeated in a second try, which may have been another bird's.
- A bird always comes up with a turn unless the game is over. The search ends, and doesn't crash unless it runs out of stack or memory.
- A bird that could win with the last line either does so, or revises and leaves the scribe no winning reply.

The compiler also checks that only `session.play`, `session.start`, `session.change_opponent`, `session.try_again` and `session.go_back` write to the browser's storage, that only `session.start` draws a random number, and that only `thinking.aside` uses a worker.

### Where the proofs stop

- They end at the functions in rules/. That state/ and views/ call the right one with the right values is only tested. So it's proved when a replay should end, for example, but only tested that each tab then ends it.
- A browser has no lock on its storage. If two tabs save within a few milliseconds, a turn of yours, a new game, a second try or a press of *Back to the first game* may be lost, with no warning. Every tab plays for the goose, so its turn isn't lost.
- A change of opponent is saved under a key of its own, so it and a turn can't overwrite each other. This is what's left:
  - A change can be lost if, within a few milliseconds, another tab makes a change too, starts a game or a try, or goes back to the first game.
  - An answer that has been shown can be replaced by another bird's, and any later turns lost, if a tab saves without having heard of another's save for longer than the goose's pause, 0.9 seconds. That takes a tab that's frozen or held up just as it answers. The change still holds then, and the tabs end up agreeing.
  - A tab that still runs a release from before that key doesn't see a change until the next turn is saved, and so may answer as the last bird. Reloading it ends that.
- The claims take the tables and constants as given: the compass, the homes, the obstacles, the 20 lines, six revisions and three-turn loan, how far each bird looks, and its bonus for revising. They also share one-line helpers with the code, such as `Board.place` and `Order.side`. Those are only tested.
- The proofs about the search and about saved text rely on Stet's libraries, parts of which are assumed and not proved.
- A caller that passes an illegal turn to `Game.after`, or a line that isn't in the record, is stopped by a check at run time.

## What's only tested

- That the page plays the bird that was chosen, and never plays a turn that was thought out for another game. That *Ask the owl* looks two turns ahead, and favors the better of its suggestions.
- That a new bird takes the very next turn, with the same answer in every tab, and isn't credited with the last one's search. That a change keeps drafts open, and ends or sets off no replay in any tab.
- That a change holds and an answer stands when two tabs' saves collide.
- That the goose and the owl give their usual answers on a stalled network, at most five seconds late, and that with a working one the page's own thread doesn't search.
- That words are whole and uncovered, on twelve screens at twenty widths and three sizes of text, in the font that the test's browser has. That choices and drawings show with forced colors, as Chromium emulates them.
- That no turn is taken while a different order is on show, and that the page offers just the turns that the rules allow, including all 36 hopeless orders.
- When the page scrolls, and what's then in view.
- That a replay runs to its end, whenever tabs are opened, reloaded or closed.
- That a review draws the turn that it names, saves nothing, and closes when the game changes. Each turn of one game is compared with a page whose game has got no further.
- That the owl weighs a game without holding up the page, and that its slips are shown for that game alone.
- That the page's goose repeats its answers in a second try, that each tab's margin then says so and gives no count, and that starting one or going back ends the replay in every tab.
- That no turn is counted twice when the page says how many were weighed.
- The browser's storage, including a damaged save, full storage and two tabs.
- Everything that's drawn, worded or clicked. Among the page tests are three whole games, in which the drawn yard is compared with a separate model that replays the words of the drawn record: after every round, in every draft and at each line of every replay. A draft's score and swing are compared with it too.

## The code

| In site/src | |
|-|-|
| rules/ | The game, the search and the owl's verdict, with their claims. Read board, history and game first. minimax is what the search is proved against |
| state/ | The saved game, the turn of it that's on show, the goose's turn, and what the scribe is in the middle of |
| views/ | The drawings and panels, each with its own styles |
| words.stet, remarks.stet | The wording of the record, and the goose's opinions |

A page test can't set the size of text, force colors, stall a worker or give each tab a thread of its own. So the scripts in test/ do those on the built site, in Chromium, and `stet test --scripts` runs them.

The page uses Stet's look, icons, dialogs, tabs and shortcuts. It leaves three parts that might seem to fit. Neither the record nor the owl's slips are an extra/data_table, since each is a list whose order is fixed, and a slip is one button. The histories aren't an extra/diff_view, since their text differs by one line and it's the boards that matter. There's no extra/undo, since the quill is meant to be the only way back during a game, and a review or a second try only needs the saved turns.
