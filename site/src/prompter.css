.prompter { display: grid; gap: 0.9rem }

.cue h2 { margin: 0 0 0.3rem; font: 1.7rem/1.2 var(--font-heading) }
.cue p { margin: 0; color: #e3cfc2 }
.cue .revealed { color: #ffd98a; font-style: italic; text-shadow: 0 0 1.2rem #ffab40 }

.gauge { display: grid; grid-template-columns: 1fr auto; gap: 0.35rem; font-variant-numeric: tabular-nums }
.gauge > span { color: var(--muted-foreground) }
.gauge > :last-child { grid-column: 1 / -1; width: 100%; margin: 0 }

.heat { display: flex; justify-content: end; height: 0.5rem; overflow: clip; border-radius: 1rem; background: linear-gradient(90deg, #3f7fb5, #ffd98a 55%, var(--front-fan)) }
.heat div { background: #3d2226; transition: width 0.15s }

.finds { display: grid; gap: 0.5rem; margin: 0; padding: 0; list-style: none }
.find { display: flex; align-items: center; justify-content: start; gap: 0.75rem; box-sizing: border-box; width: 100%; min-height: 3.6rem; padding: 0.4rem 0.8rem; border: 1px solid var(--gilt); border-radius: var(--radius); text-align: start }
.find :global(svg) { flex: none; width: 1.6rem; height: 1.6rem }
.find small { display: block; color: var(--muted-foreground) }
.find[aria-pressed="true"] { color: #ffd98a; background: #ffab4022 }
.hidden-face { border: 1px dashed #ffffff38; color: var(--muted-foreground) }

.segmented { display: flex; width: 100% }
.segmented button { flex: auto }
summary { color: var(--muted-foreground); font-weight: normal }
