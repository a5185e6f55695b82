/* The room is as large as it can be while the prompt under it is still in the window.
   --wide-shape is the wide floor's width over its height, which app.stet takes from floor.stet. */
.page {
  max-width: calc(max(36rem, (100dvh - 15rem) * var(--wide-shape)) + 26.75rem);
  margin-inline: auto;
  padding: 0 1.25rem 1.25rem;
}

header { display: flex; align-items: center; gap: 1rem; height: 3.75rem }
h1 { margin: 0; font-size: 1.7rem; white-space: nowrap }
h1 em { color: var(--gold) }
header p { margin: 0; white-space: nowrap; color: var(--muted-foreground) }

main { display: grid; grid-template-columns: minmax(0, 1fr) 23rem; align-items: start; gap: 1.25rem }

aside { display: grid; grid-template-columns: minmax(0, 1fr); gap: 0.75rem }
#room { container-type: inline-size; scroll-margin: 0.4rem; outline: none }

/* The room leaves space in the window for the prompt, unless that would make it too small to watch. */
#stage {
  --prompt-height: 7rem;
  --most-room-height: max(100svh - var(--prompt-height), min(100svh - 1rem, 16rem));
  position: sticky;
  top: 0.75rem;
  overflow: hidden;
}

@media (max-width: 940px), (max-height: 480px) {
  .page { max-width: max(32rem, (100dvh - 7rem) * var(--wide-shape)) }
  header p { display: none }
  main { grid-template-columns: minmax(0, 1fr) }
  aside { width: min(100%, 30rem); margin-inline: auto }
  #stage { position: static }
}

@media (max-width: 640px) {
  .page { padding: 0 0.5rem 0.5rem }
  header { height: 3.25rem; gap: 0.25rem; padding-left: 0.4rem }
  h1 { font-size: 1.35rem }
  #stage { --prompt-height: 9rem }
}

/* A phone on its side has no height to spare, so the prompt goes beside the room. */
@media (min-width: 560px) and (max-height: 480px) {
  .page { max-width: none }
  #stage {
    --prompt-height: 1rem;
    display: grid;
    grid-template-columns: minmax(0, calc(var(--most-room-height) * var(--wide-shape))) minmax(15rem, 1fr);
    align-items: start;
  }
}

/* Before the music, the prompt has the most to say. In an upright window, the room gives up just
   enough height for all of it to be in sight. */
@media (orientation: portrait) and (min-height: 34rem) {
  #stage.opening, .opening #room { display: flex; flex-direction: column }
  #stage.opening { max-height: calc(100svh - 0.8rem); overflow-y: auto }
  .opening #room { min-height: 16rem }
  .opening #room > :global(.room) {
    width: auto;
    height: min(100cqw / var(--shape), var(--most-room-height));
    min-height: 0;
    aspect-ratio: var(--shape);
  }
}
