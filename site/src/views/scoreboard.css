.scoreboard { display: grid; grid-template-columns: 1fr minmax(0, 12rem) 1fr; gap: 0.4rem; scroll-margin-block: 0.35rem }
p { margin: 0; line-height: 1 }

.score { display: flex; align-items: center; gap: 0.4rem; color: var(--side-ink) }
.score.goose { flex-direction: row-reverse; text-align: right }
.score small { display: block; font-size: 0.9rem; font-variant-caps: small-caps }
.score strong { font-size: 2.2rem }

.portrait, .today {
  flex: none;
  order: -1;
  width: clamp(2.2rem, 25cqw - 3.4rem, 3.3rem);
  min-height: clamp(2.2rem, 25cqw - 3.4rem, 3.3rem);
  padding: 0.2rem;
  border-radius: 0.6rem;
  background: var(--side-wash);
}

.today { display: grid; place-content: center; align-self: stretch; color: var(--ink); text-align: center }
.today small { color: inherit; font-size: clamp(0.8rem, 3.4cqw, 0.95rem); font-variant-caps: normal }
.today b { margin-top: 0.15rem; font-size: 1.4rem }

.inkstand { position: relative; display: grid; align-content: center; justify-items: center; gap: 0.45rem }
.inkstand p { color: var(--side-ink); font-size: 0.92rem; text-align: center; text-wrap: balance }
.drops { display: flex; gap: 0.15rem; margin-top: 0.5rem }
.drops svg { width: 0.85rem; fill: var(--wet-ink); stroke: var(--wet-ink); transition: fill 0.6s }
.drops .spent { fill: transparent; stroke: var(--faded-ink) }

/* The quill lies on the side of whoever has it. */
.quill { position: absolute; top: -0.3rem; left: 0; width: 2.3rem; scale: -1 1; transition: 0.8s ease-in-out }
.inkstand.goose .quill { left: calc(100% - 2.3rem); scale: 1 }
.dry .quill { opacity: 0.3 }
.dry p { color: var(--faded-ink) }

/* A narrow yard (see #yard in app.css) has no room between the scores, so the inkstand has a row of
   its own. */
@container yard (width < 22.25rem) {
  .scoreboard { grid-template-columns: 1fr 1fr; row-gap: 0.1rem }
  .inkstand { display: flex; grid-area: 2 / span 2; align-items: center; justify-content: center; gap: 0.35rem }
  .inkstand.goose { flex-direction: row-reverse }
  .drops { flex: none; margin-top: 0 }
  .quill { position: static; flex: none; width: 1.5rem }
}

@media (forced-colors: active) {
  .drops svg { fill: CanvasText; stroke: CanvasText }
  .drops .spent { stroke: CanvasText }
}
