# The Goose Revises History

A small capture game whose written record can be amended. You are a scribe, and you and a goose want the same farmyard. Every move is written down as an order, such as *Gray piece, two steps north*. Whoever has the quill may rewrite an earlier order of their own, and everything after it has to happen again.

    stet run --watch    # serves it at http://127.0.0.1:8080
    stet release        # writes the site to site/dist

It's written in Stet, and needs Node 22.15 or later to build. Stet's pages are experimental, and this one has only been tried in Chromium.

## Playing

- **To move,** pick a piece and then a numbered square.
- **To revise,** click one of your lines in the record while you have the quill. The yard winds back, and each square shows what going there would do to your lead today. Nothing changes until you press *Rewrite history*.
- **Two Histories** shows the old record and the new one together, for a draft or for any revision so far. Its slider steps through both.
- **Ask the owl** runs the goose's search for you, and offers its best order and its best revision.
- **New game** has three yards, and three opponents who look one, two or three turns ahead. **Rules** lists the keys.

The game is saved in the browser after each turn, and is the same in every tab.

## The rules

From [the brief](SPEC.md):

1. The board is always the result of replaying the record from the start. During a draft or a replay, the yard shows an earlier line of that replay, and says which.
2. The quill's holder may rewrite one earlier order of their own, and then hands the quill over.
3. A later order that has become impossible is blotted out, and returns if another revision makes it possible.
4. Revisions are limited, and the opponent judges each one through the whole remaining record.

Where the brief is silent:

- An order moves a piece one to three steps in a straight line, and takes each square that it steps on. It's impossible if it would cross the fence, an obstacle or a piece, except that a last step onto a rival captures it.
- The game ends when line 20 is written, and the side with more squares wins. A side with no possible order writes one anyway, which is blotted.
- A revision takes a turn but no line. Its order has to be possible at that line, and different from the old one. The two sides share ink for six.
- The scribe moves first, and the goose has the quill first.
- **The quill is lent for three of its holder's turns, and then passes on even if it's unused.** Without this, a side that looked ahead in self-play usually kept the quill all game, and history was seldom revised.

## What's proved

`stet prove` proves these of the code in site/src/rules, for every game and for calls that return.

- A game's board is the replay of its record, after any orders and revisions.
- An order is blotted exactly when it's impossible on the board that the lines above it lead to. Putting a rewritten line back restores every later line.
- A blotted order changes nothing. Any other takes just the squares that it steps on, and captures only a piece that it lands on. No two pieces share a square, and nobody holds an obstacle.
- A turn is accepted exactly when the rules above allow it. A revision changes one line and hands over the quill, an unused quill passes on when its loan ends, and there are never more than six revisions.
- Nobody can alter a rival's order or write one in a rival's name. A revision never ends the game, and a game that isn't over always has a legal turn.
- The list of turns that's given to the search has every legal order and revision, and nothing else. The board that's worked out for a revision is the replay of the whole amended record.
- The goose always comes up with a turn, and it's a legal one.

## What's only tested

- That the search scores those boards rightly and picks the best. It's compared with plain minimax.
- The starting position, the compass, the counting of squares and the reason that's given for a blot.
- Saving, and rebuilding a game from its saved turns, including a damaged save, full storage and two tabs.
- Everything that's drawn or clicked. Among the page tests are three whole games, in which the drawn yard is compared, after every round, with a separate model that replays the words of the drawn record.

## The code

| In site/src | |
|-|-|
| rules/ | The game and the search, with their claims. Read board, history and game first |
| state/ | The saved game, the goose's turn, and what the scribe is in the middle of |
| views/ | The drawings and panels, each with its own styles |
| words.stet, remarks.stet | The wording of the record, and the goose's opinions |

The page uses Stet's look, icons, dialogs, tabs and shortcuts. It leaves three parts that might seem to fit. The record isn't an extra/data_table, since it's a numbered list that must never be sorted or filtered. The histories aren't an extra/diff_view, since their text differs by one line and it's the boards that matter. There's no extra/undo, since the quill is meant to be the only way back.
