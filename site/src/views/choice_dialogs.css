.choice-dialog { width: 38rem }
.choices { display: grid; grid-template-columns: repeat(3, 1fr); gap: 0.5rem }

label {
  position: relative;
  display: flex;
  flex-direction: column;
  align-items: stretch;
  gap: 0.3rem;
  padding: 0.5rem;
  border: 2px solid var(--ruling);
  border-radius: var(--radius);
  background: var(--parchment-light);
  line-height: 1.2;
  cursor: pointer;
}

label:has(:checked) { border-color: var(--rubric); box-shadow: 0 0 0 1px var(--rubric) }
label:has(:checked) b { color: var(--rubric) }
label:has(:focus-visible) { outline: 2px solid var(--ink); outline-offset: 2px }

/* The radio button covers its whole card, unseen. */
input { position: absolute; inset: 0; z-index: 1; width: 100%; height: 100%; margin: 0; opacity: 0; cursor: pointer }
footer { align-items: center; justify-content: end }

/* Three cards abreast would be narrower than their words. */
@media (width < 24rem) {
  .choices { grid-template-columns: 1fr }
  label:has([name="yard"]) { display: grid; grid-template-columns: 1fr 3.5rem; align-items: center }
  label > :global(*) { grid-column: auto }
  footer small { flex-basis: 100% }
}

/* Forced colors drop the shadow, and make all the borders and names alike. */
@media (forced-colors: active) {
  label:has(:checked) { padding: calc(0.5rem - 5px); border: 7px solid Highlight }
}
