.spotlight { fill: #fff; opacity: 0.2 }
.ring { fill: rgb(255 255 255 / 0.2); stroke: #fffaf0; stroke-width: 5 }

.bubble path { fill: #fffaf0; stroke: #2a1a26; stroke-width: 1.5; stroke-linejoin: round }
.bubble text { fill: #2a1a26; font: italic 700 21px var(--font-heading); text-anchor: middle }
.ear circle { fill: #2a1a26; stroke: #fffaf0; stroke-width: 1.5 }
.ear path { fill: none; stroke: #fffaf0; stroke-width: 2.2; stroke-linecap: round }

@media (prefers-reduced-motion: no-preference) {
  .bubble, .ear { animation: pop 0.15s ease-out }
}

@keyframes pop { from { scale: 0.4; opacity: 0 } }

.letter circle { fill: var(--gold); opacity: 0.28 }
.letter rect { fill: #ffe9a8; stroke: #8a6116; stroke-width: 1.5 }
.letter path { fill: none; stroke: #8a6116; stroke-width: 1.5 }
.letter .seal { fill: #c2303c; opacity: 1 }

.false-letter rect { fill: #2a1a26; stroke: var(--coral); stroke-width: 2.5; stroke-dasharray: 5 3 }
.false-letter text { fill: var(--coral); font: 700 22px var(--font-sans); text-anchor: middle }

.tag path { fill: var(--coral) }
.tag.gold path { fill: var(--gold) }
.tag text { fill: #2a1a26; font: 700 19px var(--font-sans); text-anchor: middle }
