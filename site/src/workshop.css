.workshop { display: grid; gap: 1rem; max-width: 100rem; margin-inline: auto }
.lead { max-width: none; margin: 0.4rem 0 0; color: #e3cfc2; font: 1.15rem var(--font-heading) }

.easels { display: grid; grid-template-columns: repeat(auto-fit, minmax(min(100%, 32rem), 1fr)); gap: 1rem }
.easel { display: grid; grid-template-columns: 1fr 1fr; gap: 0.9rem 1.1rem; padding: 1rem; border-radius: 14px; background: #0005 }
.easel header { grid-column: 1 / -1; display: flex; flex-wrap: wrap; align-items: center }
.easel h2 { flex: auto; margin: 0; font: 1.35rem var(--font-heading) }

figure { margin: 0; min-width: 0 }
figcaption { margin-top: 0.6rem; color: var(--muted-foreground); text-align: center }

.porthole { overflow: clip; border-radius: 50%; background: #fff6de; box-shadow: 0 0 0 3px #ffffff1a; transition: opacity 0.2s }
.porthole :global(canvas) { display: block; width: 100% }
.weaving .porthole { opacity: 0.55 }

@media (width < 32rem) {
  .easel { grid-template-columns: 1fr }

  /* Each title gets its own line, or the buttons would wrap under the longer one only. */
  .easel h2 { width: 100% }
}
