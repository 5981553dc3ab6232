@import "stet/look";

@palette { color: #9c2f1f; gray: warm }

/* The page is a parchment on a dark desk, whether the device is light or dark. */
:root {
  --font-sans: "Iowan Old Style", "Palatino Linotype", Palatino, Georgia, "Liberation Serif", serif;
  --font-heading: var(--font-sans);
  --font-size: 1rem;
  --radius: 6px;

  --parchment: #f7edd4;
  --parchment-light: #fdf7e6;
  --ruling: #dcc9a0;
  --button-edge: #b99f6e;
  --ink: #33261a;
  --wet-ink: #201a26;
  --faded-ink: #6f5c44;
  --rubric: #9c2f1f;
  --gilt: #e9c15f;
  --returned: #2d6a2f;
  --scribe-ink: #2b4a8b;
  --scribe-wash: #9db9e6;
  --goose-ink: #9a4a06;
  --goose-wash: #f6b865;

  --verge: #8fa763;
  --soil: #b9c58a;
  --grass: #dde2b2;
  --tufts: #a3b371;
}

/* On a large screen, everything grows together. */
html { font-size: clamp(100%, min(1.15vw, 2vh), 150%) }

h2 {
  margin: 0;
  color: var(--rubric);
  font-size: 1.15rem;
  font-variant-caps: small-caps;
  letter-spacing: 0.06em;
}

button:not(.plain, .primary, .ghost, [role="tab"]) {
  border: 1px solid var(--button-edge);
  color: var(--ink);
  background: var(--parchment-light);

  &:hover:enabled { background: #fff }
}

dialog { color: var(--ink); background: var(--parchment) }
dialog h2 { margin-bottom: 0.6rem; font-size: 1.35rem }
dialog h3 { margin-bottom: 0; font-size: 1rem }

/* These classes give an element the colors of a side or of a piece. */
.scribe { --side-ink: var(--scribe-ink); --side-wash: var(--scribe-wash) }
.goose { --side-ink: var(--goose-ink); --side-wash: var(--goose-wash) }
.gray { --coat: #8b8d92 }
.blue { --coat: #2f5fc4 }
.plum { --coat: #843f86 }
.white { --coat: #fffdf6 }
.gold { --coat: #f5cf35 }
.red { --coat: #c8432b }

/* The grass of the past has gone to straw. */
.past, #old { --verge: #b79b64; --soil: #d5c08f; --grass: #efe2bb; --tufts: #c2aa74 }

@media (prefers-reduced-motion: reduce) {
  *, ::before, ::after { animation: none !important; transition: none !important }
}
