.room {
  display: block;
  width: min(100%, var(--most-room-height) * var(--shape));
  margin-inline: auto;
  user-select: none;
  touch-action: manipulation;
}

.name {
  fill: #fffaf0;
  font: 600 18px var(--font-sans);
  text-anchor: middle;
  stroke: rgb(20 10 28 / 0.6);
  stroke-width: 4;
  stroke-linejoin: round;
  paint-order: stroke;
}

.tall .name { font-size: 21px }

.marks { pointer-events: none }
.target { fill: transparent }
.choosing .guest, .pointing .guest { cursor: pointer }
.choosing .guest:hover .target { fill: rgb(255 255 255 / 0.16) }

/* In a pair, each guest's target covers part of the other's body. */
.pointing .target { pointer-events: none }
