.prompt {
  display: flex;
  flex: none;
  flex-wrap: wrap;
  align-items: center;
  align-content: center;
  gap: 0.75rem 1.5rem;
  min-height: 6.5rem;
  padding: 1rem 1.25rem;
}

hgroup { flex: 1 1 20rem; margin: 0; outline: none }
h2 { margin: 0; font-size: 1.5rem; line-height: 1.2 }
hgroup p { margin: 0.25rem 0 0; color: var(--muted-foreground); font-size: 1rem }
hgroup .repeat { color: var(--foreground); font-style: italic }
#reminder { color: var(--foreground) }
#reminder:empty { margin: 0 }
strong, q, .right h2 { color: var(--gold) }
q { font: italic 1.15rem var(--font-heading) }

.actions { display: flex; flex-wrap: wrap; gap: 0.5rem }
.actions :global(button) { min-height: 2.75rem; padding-inline: 1.1rem; font-size: 1rem }
#begin { scroll-margin-bottom: 0.4rem }

.suspects { display: flex; flex: 1 1 100%; flex-wrap: wrap; gap: 0.4rem }
.suspects button { flex: 1 1 3.6rem; flex-direction: column; gap: 0; max-width: 7rem; height: auto; padding: 0.25rem }
.suspects :global(.portrait) { width: 2.75rem; height: 2.75rem }

/* The reminder shares a line if it can, so that it doesn't push the buttons out of the window. */
@media (min-width: 641px) {
  .reminding hgroup { display: flex; flex-wrap: wrap; column-gap: 1rem }
  .reminding h2 { width: 100% }
}

@media (max-width: 640px) {
  .prompt { padding: 0.9rem }
  h2 { font-size: 1.3rem }
  .actions, .actions :global(button) { flex: 1 1 auto }

  /* Before the music, each line here takes height from the room. */
  :global(.opening) .prompt { gap: 0.5rem; padding-block: 0.6rem }
  :global(.opening) h2 { font-size: 1.15rem }
  :global(.opening) hgroup p { font-size: 0.9rem; line-height: 1.3 }

  /* The prompt closes up for the reminder, so that its buttons stay about where they were. */
  .prompt.reminding { gap: 0.5rem; padding-top: 0.5rem }
  .reminding hgroup p { margin-top: 0.1rem; font-size: 0.9rem; line-height: 1.2 }
}
