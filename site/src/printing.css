h2 { margin: 0; font: 1.7rem var(--font-heading) }
ol { display: grid; gap: 0.6rem; margin: 0; padding-inline-start: 1.3rem }
.figures { display: grid; grid-template-columns: 1fr auto; gap: 0.2rem 1rem; align-items: baseline; margin: 0 }
.figures dd { margin: 0; text-align: end; font-variant-numeric: tabular-nums }
.sheet :global(svg) { display: block; width: 100%; height: auto }

@media screen {
  .printing { width: min(54rem, 94vw); max-width: none }
  .layout { display: grid; grid-template-columns: repeat(auto-fit, minmax(min(100%, 18rem), 1fr)); gap: 1.75rem; align-items: center }
  .sheets { display: grid; grid-auto-flow: column; grid-auto-columns: minmax(0, 1fr); gap: 0.5rem }
  .sheet { aspect-ratio: 188 / 256; border-radius: 6px; background: white }
}

@media print {
  .printing { width: auto; max-width: none; margin: 0; padding: 0; border: 0; background: none; box-shadow: none }
  .advice { display: none }
  .sheet { width: 188mm }
  .sheet + .sheet { break-before: page }
}
