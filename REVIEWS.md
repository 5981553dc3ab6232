# Reviews

## 2027-01-09, after *Change the opponent without starting over*

**No bug found.** Three gaps are listed below for the owner to decide.

### What was tried

All of it was on the built site, in Chromium.

- Random play in two tabs, in step with a separate model of the rules: about 550 turns of the scribe's, 55 second tries and 80 changes of opponent, with reloads, skips and going back. Every yard, score, blot, reviewed turn and list of slips agreed with the model. So did the Gosling's and the Goose's choices in first games. The Old Gander's were only checked to be legal.
- Keys pressed in each dialog over an open draft, a held Enter, Ctrl+R, and double clicks and taps on *Done*, *Change*, *Not now* and *Back to the first game*. None took a turn or dropped a game.
- A draft from line 18, in 14 windows from 320 by 568 to 1366 by 650. The scoreboard, yard and buttons were all in view wherever they fitted.
- No worker, a worker that fails to load, and no network: the goose gave the same answer. The Old Gander added about 0.1 s to its pause, with some 150 turns to choose from.
- Full storage: play goes on, with a warning. A save that's cut short, deeply nested or against the rules: a fresh game, with no warning.
- A tab on the last ticket's build, during a try whose opponent was changed: its saves were refused, with a warning, and the first game kept its bird.

### For the owner to decide

Turns are those of `squandered`, in site/src/rules/helpers.tests: the Rickyard, against the Goose, with the seed 0.

1. **With two tabs open, a change of opponent can be lost, or can replace a turn that the goose has played.** README.md names this gap. After turn 6, write *Blue piece, two steps north* in one tab, and press *Change* for the Gosling in the other just as the goose answers. Of 120 presses spread over the 50 ms around that answer, 8 were lost without a word, and the Goose stayed. In 5 more, the first tab showed *White piece, two steps south*, which then became *Gold piece, three steps west*. The ticket says that a change alters nothing that has been played. But the window is only about 5 ms, and the tabs always ended up agreeing.
2. **In a tab that's behind, the last bird's answer can appear after the change.** After turn 22, rewrite line 1 as *Gray piece, three steps north*, and open a second tab five seconds later. Once the first tab has the goose's answer, change to the Gosling in the second, which is still replaying. It names the Gosling, and then shows the Goose's *Red piece, one step south*. The Gosling would have rewritten line 7 as *Gold piece, three steps west*. That turn had been played, so it rightly stands, but nothing in this tab says so.
3. **A second try can give a harder bird's answer under an easier bird's name.** README.md says that answers are repeated, whichever bird gave them. Take a game in which the Old Gander answered *Blue piece, two steps north* at turn 7, and which was finished against the Gosling. Try turn 7 again, and write the same order. The goose answers with the Gander's *Red piece, one step east*, and the margin reads "The Gosling last weighed 16 orders." The Gosling's own answer is *Gold piece, three steps west*.
