.room {
  display: block;
  width: min(100%, var(--most-room-height) * var(--shape));
  margin-inline: auto;
  user-select: none;
  touch-action: manipulation;
}

.name {
  fill: #fffaf0;
  font: 600 18px var(--font-sans);
  text-anchor: middle;
  stroke: rgb(20 10 28 / 0.6);
  stroke-width: 4;
  stroke-linejoin: round;
  paint-order: stroke;
}

/* The plate has its own color, so that it stands out among the speech bubbles. */
.name-plate rect { fill: #7df0ff; stroke: #2a1a26; stroke-width: 1.5 }
.name-plate text { fill: #2a1a26; font: 700 18px var(--font-sans); text-anchor: middle }

.tall .name, .tall .name-plate text { font-size: 21px }

.marks { pointer-events: none }
.target { fill: transparent }
.choosing .guest, .pointing .guest { cursor: pointer }
.choosing .guest:hover .target { fill: rgb(255 255 255 / 0.16) }

/* In a pair, each guest's target covers part of the other's body. */
.pointing .target { pointer-events: none }
