.frame { stroke-linecap: round; stroke-linejoin: round }
.frame-back { color: var(--back-fan) }
.frame-front { color: var(--front-fan) }

.leaf { fill: #fffdf4; fill-opacity: 0.3; stroke: currentColor; stroke-width: 14 }
.stick, .boss { fill: currentColor }
.medallion { fill: #fff3cf; stroke: currentColor; stroke-width: 12 }
.beading { fill: none; stroke: currentColor; stroke-width: 6; stroke-dasharray: 0 15.88 }
.pin { fill: #fff3cf }
.arrows { fill: none; stroke: #fff3cf; stroke-width: 6 }
