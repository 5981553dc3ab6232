header { display: flex; align-items: baseline; justify-content: space-between }
header small { color: var(--faded-ink) }
ol { display: flex; flex: 1; flex-direction: column; margin: 0.3rem 0 0; padding: 0; list-style: none }

li {
  position: relative;
  display: flex;
  flex: 1 0 auto;
  align-items: center;
  gap: 0.3rem;
  min-height: clamp(1.6rem, 5svh - 0.45rem, 1.95rem);
  margin: 0;
  padding-right: 0.2rem;
  border-bottom: 1px solid var(--ruling);
  line-height: 1.1;
}

.line-number { flex: 0 0 1.3rem; color: var(--rubric); font-size: 0.85rem; text-align: right }
.portrait { flex: none; width: 1.5rem; height: 1.5rem }
.wording { display: grid; padding-block: 0.15rem }
.order { color: var(--side-ink); font-style: italic }
.note { display: grid; flex: 1 1 0; color: var(--rubric); font-size: 0.8rem; text-align: right }

.entry .order { animation: write 0.5s linear }
.blank .line-number { color: var(--faded-ink) }
.blank .order, .blank .portrait { opacity: 0.6 }
.next { background: #fffaf0a0 }

.blotted .order { color: var(--faded-ink); text-decoration: line-through 1px #33261a70 }
.blotted .portrait { opacity: 0.4 }
.blotted .note { color: var(--faded-ink) }

/* The blot falls on the portrait, since the words are needed to bring the order back. */
.blot {
  position: absolute;
  top: calc(50% - 0.95rem);
  left: 1.4rem;
  width: 1.9rem;
  height: 1.9rem;
  fill: var(--wet-ink);
  animation: splash 0.35s cubic-bezier(0.2, 1.4, 0.5, 1);
}

del { color: var(--faded-ink); font-size: 0.75rem; line-height: 1; text-decoration-color: var(--rubric) }
.pending { opacity: 0.45 }
.returned { background: #2d6a2f18 }
.returned b { color: var(--returned) }
.current, li:has(button:hover) { background: #e9c15f66 }

/* The whole line is the button, though only its quill shows. */
button { flex: none; width: 1.3rem; min-height: 0; padding: 0; background: none; cursor: pointer }
button::after { content: ""; position: absolute; inset: 0 }
button:active { translate: none; scale: none; transform: none }
.quill { display: block; width: 1.3rem; height: 1.3rem }

@media (width < 48rem) {
  .blank:not(.next) { display: none }
}

@media (forced-colors: active) {
  .blot { fill: CanvasText }
  .current { outline: 2px solid Highlight }
}

@keyframes write { from { clip-path: inset(0 100% 0 0) } to { clip-path: inset(0) } }
@keyframes splash { from { scale: 0 } }
