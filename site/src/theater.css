/* The stage is as large as the window's height allows. */
.theater {
  display: grid;
  grid-template-columns: minmax(0, max(36rem, (100dvh - 10.5rem) * 2000 / 1220)) 17rem;
  gap: 0.9rem 1.5rem;
  justify-content: center;
  align-items: start;
}

.playbill { grid-column: 1 / -1; display: flex; flex-wrap: wrap; gap: 0.4rem }
.playbill button { flex: none; font: 1.05rem var(--font-heading); color: var(--muted-foreground) }
.playbill button[aria-pressed="true"] { color: var(--foreground); background: #ffffff14; box-shadow: inset 0 0 0 1px var(--gilt) }

@media (width < 58rem) {
  .theater { grid-template-columns: minmax(0, 1fr) }
  .playbill { gap: 0.1rem }
  .playbill button { padding-inline: 0.55rem; font-size: 0.95rem }
}
