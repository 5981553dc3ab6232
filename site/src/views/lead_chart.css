.chart { display: block; width: 100%; border-radius: 5px }
rect { fill: var(--side-wash); opacity: 0.35 }
text { fill: var(--side-ink); font-size: 12px; font-style: italic }
.cursor { stroke: var(--faded-ink); opacity: 0.5 }

polyline, circle { fill: none; stroke-width: 2; stroke-linejoin: round }
.old { stroke: var(--faded-ink) }
.new { stroke: var(--rubric) }
polyline.old { stroke-dasharray: 4 3 }
circle.old { fill: var(--parchment-light) }
circle.new { fill: var(--rubric) }

.turns { stroke: var(--faded-ink); stroke-width: 1.5 }
.diamond { fill: var(--ink) }
.ring { stroke: var(--rubric) }
.legend { display: flex; justify-content: center; gap: 1rem; color: var(--faded-ink); font-size: 0.85rem }
.legend span { display: flex; align-items: center; gap: 0.25rem }
.legend svg { width: 1rem; height: 1rem }

/* The browser forces the color of the ground under a drawing, but not of the drawing. */
@media (forced-colors: active) {
  rect { fill: none; stroke: CanvasText }
  text, .diamond { fill: CanvasText }
  .cursor, .old, .turns { stroke: CanvasText; opacity: 1 }
  .new, .ring { stroke: LinkText }
  circle.old { fill: Canvas }
  circle.new { fill: LinkText }
}
