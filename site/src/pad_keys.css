.keys { position: absolute; inset: 0; border-radius: 50%; outline-offset: 5px; pointer-events: none }
.keys svg { display: block; overflow: visible; fill: none; stroke: var(--back-fan); stroke-width: 1.2 }
.keys line { stroke-dasharray: 2 }

details { width: 24rem; margin-inline: auto }
summary { color: var(--muted-foreground); font-weight: normal }
