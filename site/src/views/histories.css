header { display: flex; flex-wrap: wrap; align-items: center; justify-content: space-between }
header :global([role="tablist"]) { gap: 0; margin: 0; border: 0; box-shadow: none }
header :global([role="tab"]) { min-width: 1.7rem; min-height: 1.7rem; justify-content: center; padding: 0 0.25rem }

p, figure { margin: 0 }
.comparison { display: grid; gap: 0.35rem }
.summary { font-size: 0.9rem; line-height: 1.25 }
.pair { display: grid; grid-template-columns: repeat(2, minmax(0, 1fr)); gap: 0.6rem }

figcaption { display: flex; align-items: baseline; gap: 0.45rem; margin: 0 0 0.2rem; color: var(--ink) }
figcaption b { font-size: 1rem; line-height: 1.2 }
.tally { font-size: 0.88rem }

/* Each title is underlined like its line on the chart. */
#old b { border-bottom: 2px dashed var(--faded-ink); color: var(--faded-ink) }
#new b { border-bottom: 2px solid var(--rubric); color: var(--rubric) }

.line { min-height: 2.3em; margin-top: 0.25rem; color: var(--faded-ink); font-size: 0.8rem; line-height: 1.15 }
.line i { color: var(--side-ink) }
.line .blotted { color: inherit; text-decoration: line-through }

label { gap: 0; color: var(--faded-ink); font-size: 0.85rem; font-weight: 400; text-align: center }
input { width: 100%; max-width: none; margin: 0 }
