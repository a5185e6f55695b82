nav { padding: 0.9rem 0.5rem 0.5rem }
h2 { margin: 0 0.6rem 0.4rem; font-size: 1.15rem }
ol { margin: 0; padding: 0; list-style: none }
li { margin: 0 }

button {
  display: flex;
  align-items: center;
  gap: 0.7rem;
  width: 100%;
  padding: 0.3rem 0.6rem;
  border-radius: 0.6rem;
  text-align: start;
}

button:hover, button[aria-current="true"] { background: var(--muted) }
.about { display: grid; flex: 1; line-height: 1.25 }
small { color: var(--muted-foreground) }
.score { white-space: nowrap }

.seal {
  display: grid;
  flex: none;
  place-items: center;
  width: 1.75rem;
  height: 1.75rem;
  border: 1px solid #6c5a88;
  border-radius: 50%;
}

.seal.won { background: var(--gold); border-color: var(--gold); color: var(--primary-foreground) }
