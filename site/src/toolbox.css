.toolbox { display: flex; flex-wrap: wrap; align-items: center; justify-content: space-between; gap: 0.6rem 1.5rem; padding: 0.6rem 1rem; border-radius: 14px; background: #0005 }
.slider { display: flex; align-items: center; gap: 0.6rem; white-space: nowrap }
.slider input { width: 8rem }
.slider b { min-width: 4em; font-variant-numeric: tabular-nums }

@media (width < 40rem) {
  .slider { order: 1; width: 100% }
  .slider input { margin-inline-start: auto }
}
