/* A caption shrinks with the room to stay clear of the whispers, but only while it can be read. */
.caption {
  position: absolute;
  inset: 0.2em 0.2em auto;
  display: grid;
  justify-items: center;
  gap: 0.1em;
  font-size: clamp(0.75rem, 2cqw, 1.25rem);
  pointer-events: none;
}

p {
  margin: 0;
  padding: 0.15em 0.7em;
  border-radius: 1em;
  background: rgb(23 15 33 / 0.9);
  font-size: inherit;
  line-height: 1.25;
  text-align: center;
}

b { color: var(--gold) }
.astray { color: var(--coral) }
