.heckler { display: grid; grid-template-columns: minmax(0, 1fr) 5.5rem; align-items: start; gap: 0.7rem }
.bird { grid-area: 1 / 2; width: 100%; overflow: visible; transform-origin: 50% 90% }
.thinking { animation: waddle 0.45s ease-in-out infinite alternate }

blockquote {
  position: relative;
  display: grid;
  grid-area: 1 / 1;
  align-items: center;
  min-height: 5.2rem;
  margin: 0;
  padding: 0.5rem 0.8rem;
  border: 2px solid var(--ink);
  border-radius: 1rem;
  color: var(--ink);
  background: var(--parchment-light);
  font-size: 1.05rem;
  font-style: italic;
  line-height: 1.25;
  transform-origin: 100% 1rem;
  animation: speak 0.25s ease-out;
}

/* This is the tail of the speech bubble. */
blockquote::after {
  content: "";
  position: absolute;
  top: 0.85rem;
  right: -7.5px;
  width: 12px;
  height: 12px;
  border: solid var(--ink);
  border-width: 2px 2px 0 0;
  background: inherit;
  rotate: 45deg;
}

@keyframes waddle { from { rotate: -5deg } to { rotate: 5deg } }
@keyframes speak { from { scale: 0.85; opacity: 0 } }
