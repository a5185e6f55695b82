/* A caption lies over the wall above the badges, and pushes the room down if it needs more than that.
   It shrinks with the room, but only while it can be read. */
.caption {
  --room-height: min(100cqw / var(--shape), var(--most-room-height));
  --headroom: calc(var(--room-height) * var(--headroom-share));
  position: relative;
  display: grid;
  flex: none;
  align-content: start;
  justify-items: center;
  gap: 0.1em;
  min-height: var(--headroom);
  margin-bottom: calc(-1 * var(--headroom));
  padding: 0.2em 0.2em 0;
  font-size: clamp(0.75rem, 2cqw, 1.25rem);
  pointer-events: none;
}

/* Here it can take three lines. Keeping space for them holds the room still from round to round. */
@container (max-width: 23rem) {
  .caption:has(p) { min-height: max(var(--headroom), 4.7em) }
}

/* With no height to spare, it's worse to push the front row out of the window. */
@media (max-height: 319px) {
  .caption:has(p) { min-height: 0; height: var(--headroom) }
}

p {
  margin: 0;
  padding: 0.15em 0.7em;
  border-radius: 1em;
  background: rgb(23 15 33 / 0.9);
  font-size: inherit;
  line-height: 1.25;
  text-align: center;
}

b { color: var(--gold) }
.astray { color: var(--coral) }
