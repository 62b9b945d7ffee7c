.pad { position: relative }
.pad canvas { display: block; width: 100%; border-radius: 50%; box-shadow: 0 0 0 3px var(--gilt); cursor: crosshair; touch-action: none }
