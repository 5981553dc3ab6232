.hopeless { display: grid; gap: 0.3rem }
.parts { display: flex; flex-wrap: wrap; justify-content: center; gap: 0.35rem 0.7rem }
[role="group"] { display: flex; gap: 2px }

button {
  display: grid;
  place-items: center;
  place-content: center;
  gap: 0;
  width: 2.4rem;
  height: 2.4rem;
  padding: 0;
  border: 1px solid var(--button-edge);
  border-radius: var(--radius);
  color: var(--scribe-ink);
  background: var(--parchment-light);
  font-weight: 700;
}

button:hover { background: #fff }
button[aria-pressed="true"] { border: 2px solid var(--scribe-ink); background: var(--scribe-wash) }
.portrait { width: 1.3rem; height: 1.3rem }
small { color: inherit; font-size: 0.7rem; line-height: 1 }
output { color: var(--scribe-ink); font-style: italic; line-height: 1.3 }

@media (pointer: coarse) {
  button { width: 2.75rem; height: 2.75rem }
}
