.pad { position: relative }
.pad canvas { display: block; width: 100%; border-radius: 50%; box-shadow: 0 0 0 3px var(--gilt); cursor: crosshair; touch-action: none }
.pad svg { position: absolute; inset: 0; width: 100%; overflow: visible; fill: #f0281814; stroke: #f02818; stroke-width: 0.6; pointer-events: none }
