@import "stet/look";

@palette { color: #f0b040; gray: warm }

:root {
  --font-heading: "Iowan Old Style", "Palatino Linotype", Palatino, Georgia, serif;
  --gilt: #a9772f;
  --back-fan: #1f9c96;
  --front-fan: #e8452c;
  --lamplight: radial-gradient(ellipse 62% 85% at 50% 42%, #fffbe8 0 30%, #ffe3a0 58%, #f7b95c 85%, #e08f3c 115%);
}

@media screen {
  body { min-height: 100dvh; background: radial-gradient(ellipse at 50% 30%, #3b1219, #16070a 80%) #16070a }
}

.house { padding: 0 clamp(0.75rem, 2vw, 1.5rem) 1.25rem; background: none }

.marquee { display: flex; flex-wrap: wrap; align-items: center; justify-content: space-between; gap: 0.25rem 2rem; padding-block: 0.9rem 0.6rem }
.marquee h1 { margin: 0; color: #ffd98a; font: 2rem var(--font-heading) }
.marquee em { color: var(--muted-foreground); font-size: 0.7em }
.marquee [role="tablist"] { margin: 0 }
.marquee [role="tab"] { font: 1.15rem var(--font-heading) }

[role="tabpanel"] { margin: 0; padding: 0 }

/* A high-contrast theme takes backgrounds away. The stripes are black on clear, and the "How close"
   bar is nothing but backgrounds, so these keep their own colors. Words on one still follow the
   theme, like all other words. */
.own-colors { forced-color-adjust: none }
.own-colors p { forced-color-adjust: auto }

@page { margin: 10mm }

@media print {
  :root, body { background: none }
  .house { padding: 0 }

  /* Nothing but the sheet may land on the film. */
  .house:has(dialog) :not(dialog, dialog *, :has(dialog)) { display: none !important }
}
