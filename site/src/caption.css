/* A caption shrinks with the room, so that it stays on the wall and never covers a whisper. */
.caption {
  position: absolute;
  inset: 0.4em 0.4em auto;
  display: grid;
  justify-items: center;
  gap: 0.2em;
  font-size: clamp(0.75rem, 2cqw, 1.25rem);
  pointer-events: none;
}

p {
  margin: 0;
  padding: 0.25em 0.8em;
  border-radius: 1em;
  background: rgb(23 15 33 / 0.9);
  font-size: inherit;
  line-height: 1.25;
  text-align: center;
}

b { color: var(--gold) }
.astray { color: var(--coral) }
