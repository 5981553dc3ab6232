.counsel { display: grid; gap: 0.35rem; padding-bottom: 0.5rem; scroll-margin-block: 1px }
p { display: flex; align-items: center; gap: 0.5rem; margin: 0; font-size: 0.9rem; line-height: 1.2 }
.owl { flex: none; width: 2.6rem; height: 2.6rem }

.suggestion, .slip {
  display: grid;
  grid-template-columns: 1fr auto;
  gap: 0;
  padding: 0.3rem 0.6rem;
  border: 1px solid var(--button-edge);
  border-radius: var(--radius);
  background: var(--parchment-light);
  line-height: 1.2;
  text-align: left;
}

:is(.suggestion, .slip):hover { background: #fff }
.favored { border-color: var(--returned); box-shadow: inset 3px 0 var(--returned) }
.kind { font-size: 0.85rem; font-weight: 700 }
.favored .kind { color: var(--returned) }
i { grid-column: 1 / -1; color: var(--scribe-ink) }

ol { display: grid; gap: 0.35rem; margin: 0; padding: 0; list-style: none }
li { display: grid; margin: 0 }
.slip { font-size: 0.9rem }
.slip[aria-current="true"] { border-color: var(--rubric); box-shadow: inset 3px 0 var(--rubric) }
.cost { color: var(--rubric); font-size: 0.85rem; font-weight: 700 }
.turn { display: flex; grid-column: 1 / -1; align-items: baseline }
.turn small { flex: 0 0 3.1rem; color: var(--faded-ink) }
.measure { color: var(--faded-ink); line-height: 1.2 }
