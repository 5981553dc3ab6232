/* In a short window, the yard leaves room for the words and buttons under it. */
.playfield {
  position: relative;
  width: min(100%, max(21rem, 100svh - 15.5rem));
  margin-inline: auto;
  container-type: inline-size;
  scroll-margin-block: 0.35rem 1px; /* The label sticks out above the yard. */
}

/* A scribe with no pieces needs more of that room, to choose a hopeless order. */
.routed { width: min(100%, max(21rem, 100svh - 22.5rem)) }

/* So does going over a game. */
.reviewed { width: min(100%, max(21rem, 100svh - 27.5rem)) }

/* The inset is the farmyard's verge, as a share of its whole width. */
.squares {
  position: absolute;
  inset: calc(100% * 36 / 672);
  display: grid;
  grid-template: repeat(6, minmax(0, 1fr)) / repeat(6, minmax(0, 1fr));
}

button {
  display: grid;
  place-items: center;
  place-content: center;
  min-height: 0;
  padding: 0;
  border-radius: 1.6cqw;
  background: none;
  cursor: pointer;
}

.grip:hover { box-shadow: inset 0 0 0 0.4cqw var(--scribe-ink) }
.grip[aria-pressed="true"] { box-shadow: 0 0 0 0.6cqw var(--scribe-ink), 0 0 2cqw 0.6cqw #fff }

.target span {
  display: grid;
  place-items: center;
  width: max(1.6rem, 6.6cqw);
  aspect-ratio: 1;
  border: 2px solid var(--scribe-ink);
  border-radius: 50%;
  color: var(--scribe-ink);
  background: var(--parchment-light);
  font-size: max(0.8rem, 3.3cqw);
  font-weight: 700;
  line-height: 1;
  transition: scale 0.12s;
}

.target:is(:hover, :focus-visible) span { scale: 1.15 }

/* The number moves aside, so that the piece to be captured can be seen. */
.target.capture { place-content: start end; box-shadow: 0 0 0 0.6cqw var(--rubric) }
.target.capture span { translate: 25% -25% }

.target.gain span { border-color: var(--returned); color: #fff; background: var(--returned) }
.target.loss span { border-color: var(--rubric); color: var(--rubric) }
.target[aria-pressed="true"] { box-shadow: 0 0 0 0.7cqw var(--ink), 0 0 2cqw 0.7cqw #fff }

.yard-label, .retry-label {
  position: absolute;
  margin: 0;
  padding: 0.1rem 0.7rem;
  border-radius: 3px;
  color: var(--parchment-light);
  background: var(--rubric);
  font-size: max(0.75rem, 3.2cqw);
  font-style: italic;
  line-height: 1.2;
}

/* Each label has a side of the fence to itself, so that neither can cover the other. */
.yard-label { top: -0.3rem; left: 0.4rem }
.retry-label { right: 0.4rem; bottom: -0.3rem; background: var(--scribe-ink) }

/* On a narrow yard (see #yard in app.css) they'd cover the compass and the squares, so they stand
   outside the fence. */
@container yard (width < 22.25rem) {
  .playfield { margin-top: 0.6rem; scroll-margin-top: 1.2rem }
  .playfield:has(.retry-label) { margin-bottom: 0.8rem }
  .yard-label { top: auto; bottom: 100% }
  .retry-label { top: 100%; bottom: auto }
  .target.capture span { translate: 25% 0 }
}
