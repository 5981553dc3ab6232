.farmyard { display: block; width: 100%; user-select: none }
text { fill: var(--ink); font-size: 17px; font-weight: 700; text-anchor: middle }
path { fill: none; stroke-linecap: round; stroke-linejoin: round }

.verge { fill: var(--verge); transition: fill 0.4s }
.soil { fill: var(--soil); transition: fill 0.4s }
.rails { stroke: #84593a; stroke-width: 7 }
.posts { stroke: #5d3b20; stroke-width: 16; stroke-dasharray: 0 1 }
.compass circle { fill: var(--parchment-light); stroke: #5d3b20; stroke-width: 2.5 }
.compass text { fill: var(--rubric) }

.plot rect { fill: var(--grass); transition: fill 0.4s }
.plot:is(.scribe, .goose) rect { fill: var(--side-wash) }
.script { stroke: var(--scribe-ink); stroke-width: 2.5; opacity: 0.35 }
.prints { fill: var(--goose-ink); opacity: 0.28 }
.tufts { stroke: var(--tufts); stroke-width: 2.5 }

.piece { transition: translate 0.4s ease-in-out }
.tag { fill: var(--parchment-light); stroke: var(--ink); stroke-width: 1.5 }

.trail path { stroke: var(--side-ink); stroke-width: 7 }
.trail .shaft { stroke-dasharray: 1 13 }
.trail .balked { stroke: var(--wet-ink); stroke-width: 9 }
.trail .scuffle { fill: #fff6cf; stroke: var(--rubric); stroke-width: 3 }
.trail.struck path { stroke: var(--rubric); opacity: 0.55 }
.outline { fill: none; stroke: var(--rubric); stroke-width: 6 }
