# Reviews

## 2027-01-09, after *Change the opponent without starting over*

**No bug found.** Three gaps are listed below for the owner to decide.

### What was tried

All of it was on the built site, in Chromium.

- Random play in two tabs, in step with a separate model of the rules: about 550 turns of the scribe's, 55 second tries and 80 changes of opponent, with reloads, skips and going back. Every yard, score, blot, reviewed turn and list of slips agreed with the model. So did the Gosling's and the Goose's choices in first games. The Old Gander's were only checked to be legal.
- Keys pressed in each dialog over an open draft, a held Enter, Ctrl+R, and double clicks and taps on *Done*, *Change*, *Not now* and *Back to the first game*. None took a turn or dropped a game.
- A draft from line 18, in 14 windows from 320 by 568 to 1366 by 650. The scoreboard, yard and buttons were all in view wherever they fitted.
- No worker, a worker that fails to load, and no network: the goose gave the same answer. The Old Gander added about 0.1 s to its pause, with some 150 turns to choose from.
- Full storage: play goes on, with a warning. A save that's cut short, deeply nested or against the rules: a fresh game, with no warning.
- A tab on the last ticket's build, during a try whose opponent was changed: its saves were refused, with a warning, and the first game kept its bird.

### For the owner to decide

Turns are those of `squandered`, in site/src/rules/helpers.tests: the Rickyard, against the Goose, with the seed 0.

1. **With two tabs open, a change of opponent can be lost, or can replace a turn that the goose has played.** README.md names this gap. After turn 6, write *Blue piece, two steps north* in one tab, and press *Change* for the Gosling in the other just as the goose answers. Of 120 presses spread over the 50 ms around that answer, 8 were lost without a word, and the Goose stayed. In 5 more, the first tab showed *White piece, two steps south*, which then became *Gold piece, three steps west*. The ticket says that a change alters nothing that has been played. But the window is only about 5 ms, and the tabs always ended up agreeing.
2. **In a tab that's behind, the last bird's answer can appear after the change.** After turn 22, rewrite line 1 as *Gray piece, three steps north*, and open a second tab five seconds later. Once the first tab has the goose's answer, change to the Gosling in the second, which is still replaying. It names the Gosling, and then shows the Goose's *Red piece, one step south*. The Gosling would have rewritten line 7 as *Gold piece, three steps west*. That turn had been played, so it rightly stands, but nothing in this tab says so.
3. **A second try can give a harder bird's answer under an easier bird's name.** README.md says that answers are repeated, whichever bird gave them. Take a game in which the Old Gander answered *Blue piece, two steps north* at turn 7, and which was finished against the Gosling. Try turn 7 again, and write the same order. The goose answers with the Gander's *Red piece, one step east*, and the margin reads "The Gosling last weighed 16 orders." The Gosling's own answer is *Gold piece, three steps west*.

## 2027-01-09, a second look, where the first didn't

**Two small bugs, both in how the page is drawn.** No wrong turn, wrong figure or lost game was found. Turns are those of `squandered`, as above.

### Bugs

1. **In high contrast, the dialogs don't show which bird or yard is chosen.**
   - *Input:* turn on forced colors, as a Windows contrast theme does (here, Chromium's emulation of `forced-colors: active`). Click *Change opponent*, and then each bird. Do the same with the yards in *New game*.
   - *Right answer:* the chosen card stands out. The ticket and README.md say that the three birds are shown "with the present one chosen".
   - *What it did:* the three cards look alike, and none has a visible radio button. Pictures of the dialog after each of the three clicks were identical, on both light and dark. With ordinary colors they all differ. So a player who uses a mouse can't see what *Change* or *Begin* will confirm. The arrow keys do put a focus ring on the chosen card.
2. **On a narrow phone, or one with large text, words are drawn over the goose's score and over the yard's line number.**
   - *Input:* a window 360 wide and 800 high, with the browser's font size at 20 px in place of 16. (a) Open the first 20 turns. (b) Open the finished game, go over it, try turn 23 again, and tap line 18.
   - *Right answer:* the score can be read, and in (b) the yard says "The yard before line 18". README.md's first rule is that during a draft the yard shows an earlier line "and says which".
   - *What it did:* in (a), "Goose’s quill, 1 turn left" and a drop of ink are drawn through the goose's 16. The words also run into it at 390 wide, and at 320 wide with the ordinary font. In (b), "Second try, from turn 23" covers the end of the label, which reads "The yard before l". At this size *New game* also cuts off the names Millpond and Rickyard.

### For the owner to decide

1. **If the network stalls before the goose's first answer, the goose waits for it.** Load the page, have the server leave the request for the worker's script unanswered, and write an order. "The goose is thinking…" was still there after two minutes, with no explanation. It answered once that connection was dropped, and nothing was lost. README.md says that no test covers a browser that can't start a worker.

### What was tried

All but the last was on the built site, in Chromium.

- 285 random positions in the three yards, 22 of them with only hopeless orders to write, against a new, separate model of the rules. It agreed with the owl's suggestions and counts, about 1,800 figures on a draft's squares, and about 5,300 steps of Two Histories. Each of the Old Gander's 279 answers was a best turn three ahead, and came within a second.
- Leaving the page and coming Back, during a draft, a review or the goose's turn. A frozen tab, a hidden one, storage that's blocked or cleared, and a browser that's killed just after a turn. Each showed the right game.
- A double tap or click on the owl's suggestion, where the page scrolls a square under the pointer. Enter held on the last lines, O held, capital letters, and keys after the focused button has been disabled. None took an unwanted turn or stopped play.
- Dark mode, high contrast, large text and a phone on its side.
- `stet test --js`, which runs the 53 tests that need no page as JavaScript. They pass.
