/* All of the stage's layout is here. screen.css and prompter.css only say how its parts look. */
.theater {
  /* theater.stet gives the stage's size, in dots. */
  --stage-shape: calc(var(--stage-width) / var(--stage-height));

  /* Heights to leave free. The first is for the heading, the playbill and the page's bottom padding,
     with about 2.5rem to spare, and the second equals that padding. See .marquee and .house in style.css. */
  --heading-and-padding: 10.5rem;
  --padding-alone: 1.25rem;

  /* The stage is as wide as fits under the heading. Rather than make it narrower than --least-width,
     the heading scrolls away, but the stage is never taller than the window. */
  --least-width: 36rem;
  --under-heading: calc((100dvh - var(--heading-and-padding)) * var(--stage-shape));
  --whole-window: calc((100svh - var(--padding-alone)) * var(--stage-shape));
  --stage-column: min(max(var(--least-width), var(--under-heading)), var(--whole-window));
  --panel-column: 17rem;

  display: grid;
  grid-template-columns: minmax(0, var(--stage-column)) var(--panel-column);
  gap: 0.9rem 1.5rem;
  justify-content: center;
  align-items: start;
}

/* The cue keeps its height, so that the controls don't move while they're being used. */
.theater :global(.cue) { min-height: 7rem }

.playbill { grid-column: 1 / -1; display: flex; flex-wrap: wrap; gap: 0.4rem }
.playbill button { flex: none; font: 1.05rem var(--font-heading); color: var(--muted-foreground) }
.playbill button[aria-pressed="true"] { color: var(--foreground); background: #ffffff14; box-shadow: inset 0 0 0 1px var(--gilt) }

/* 58rem is just enough for --least-width and --panel-column, with the gap and the page's padding. */
@media (width < 58rem) {
  .playbill { gap: 0.1rem }
  .playbill button { padding-inline: 0.55rem; font-size: 0.95rem }
}

/* Below that the panel goes under the stage, where the cue is wider and needs fewer lines. A sideways
   screen keeps it beside the stage down to 40rem, since it's also a place to swipe. */
@media (width < 40rem), (width < 58rem) and (orientation: portrait) {
  .theater { grid-template-columns: minmax(0, 1fr) }
  .theater :global(.cue) { min-height: 5.25rem }
}

/* Below 40rem just the middle of the stage shows, so that the face is large enough to see. */
@media (width < 40rem) {
  .theater {
    /* This is in dots, like --stage-width. */
    --shown-width: 1250;
    --zoom: calc(var(--stage-width) / var(--shown-width));

    /* A finger on the stage never scrolls, so it has to leave this much of the window free. */
    --swipe-strip: 5.25rem;
  }

  .theater :global(.proscenium) {
    justify-self: center;
    width: min(100%, (100svh - var(--swipe-strip)) * var(--shown-width) / var(--stage-height));
  }

  .theater :global(.screen) { width: calc(100% * var(--zoom)); margin-inline: calc(50% * (1 - var(--zoom))) }
}
