/* The stage is as large as the window's height allows. In a low window the heading scrolls away to
   make room, but the stage is never taller than the window. */
.theater {
  --under-heading: calc((100dvh - 10.5rem) * 2000 / 1220);
  --whole-window: calc((100svh - 1.25rem) * 2000 / 1220);

  display: grid;
  grid-template-columns: minmax(0, min(max(36rem, var(--under-heading)), var(--whole-window))) 17rem;
  gap: 0.9rem 1.5rem;
  justify-content: center;
  align-items: start;
}

.playbill { grid-column: 1 / -1; display: flex; flex-wrap: wrap; gap: 0.4rem }
.playbill button { flex: none; font: 1.05rem var(--font-heading); color: var(--muted-foreground) }
.playbill button[aria-pressed="true"] { color: var(--foreground); background: #ffffff14; box-shadow: inset 0 0 0 1px var(--gilt) }

/* A sideways screen keeps the panel beside the stage, where it's also a place to swipe. */
@media (width < 40rem), (width < 58rem) and (orientation: portrait) {
  .theater { grid-template-columns: minmax(0, 1fr) }
}

@media (width < 58rem) {
  .playbill { gap: 0.1rem }
  .playbill button { padding-inline: 0.55rem; font-size: 0.95rem }
}
