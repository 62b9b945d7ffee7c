.proscenium {
  overflow: clip;
  border-radius: 14px;
  box-shadow: 0 0 0 1px #0008, 0 0 0 4px var(--gilt), 0 0 90px #ffab4030;
}

.proscenium:focus-visible { outline-offset: 6px }

.screen { position: relative; background: var(--lamplight); user-select: none }
.screen svg { display: block; width: 100%; cursor: grab; touch-action: none }
.screen svg.held { cursor: grabbing }
.screen :global(.overlay) { position: absolute; inset: 0; width: 100%; height: 100%; pointer-events: none }

.pivot-mark { fill: var(--front-fan); stroke: var(--front-fan); stroke-opacity: 0.3; stroke-width: 26 }

.waiting { position: absolute; inset: 40% 0 auto; color: #6b3410; font: italic 1.4rem var(--font-heading); text-align: center }
