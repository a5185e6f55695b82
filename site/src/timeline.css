.timeline { padding: 0.9rem 0.75rem 0.6rem }
header { display: flex; align-items: center; justify-content: space-between; margin-inline: 0.35rem }
h2 { margin: 0; font-size: 1.15rem }
p { margin: 0.4rem 0.35rem 0; color: var(--muted-foreground); font-size: 0.85rem }
svg { display: block; width: 100%; overflow: visible }
text { font: 600 10.5px var(--font-sans); text-anchor: middle }

.true { --trail: var(--gold) }
.supposed { --trail: var(--coral) }

dl { display: block; margin: 0.25rem 0.35rem 0.6rem }
dt { display: flex; align-items: center; gap: 0.5rem; margin-top: 0.35rem; color: var(--trail); font-weight: 600 }
dt::before { content: ""; width: 1.25rem; border-top: 3px solid }
dt.supposed::before { border-top-style: dotted }
dd { margin: 0 0 0 1.75rem }

.heads { position: sticky; top: 0; z-index: 1; background: var(--card) }
.band { display: block; width: 100%; padding: 0; border-radius: 0.4rem }
.band:nth-of-type(odd) { background: rgb(255 255 255 / 0.04) }
.band:hover { background: rgb(255 255 255 / 0.09) }
.band[aria-current="step"] { background: rgb(255 255 255 / 0.15) }
.number { fill: var(--muted-foreground) }
.column { opacity: 0.25 }

.trail { fill: none; stroke: var(--trail); stroke-width: 3.5; stroke-linejoin: round }
.trail.true { stroke-linecap: round }
.trail.supposed { stroke-width: 2.8; stroke-dasharray: 4 3 }

.arrow { fill: #a698ba }
.arrow line { stroke: #a698ba; stroke-width: 1.5 }
.pass { fill: var(--gold) }
.pass line { stroke: var(--gold) }
.blamed { fill: rgb(255 143 143 / 0.18); stroke: var(--coral) }
.label { fill: var(--coral); font-size: 12px; stroke: var(--card); stroke-width: 4; paint-order: stroke }

.point { fill: var(--card); stroke-width: 1.8; stroke-linecap: round }
.point.right { stroke: var(--gold) }
.point.wrong { stroke: var(--coral) }

.ends circle { fill: var(--trail) }
.ends path { fill: none; stroke: var(--card); stroke-width: 2.5; stroke-linecap: round }
