.verdict { grid-column: 1 / -1; display: flex; align-items: center; gap: 0.7rem; min-height: 3.6rem; padding: 0.3rem 0.8rem; border-radius: var(--radius); background: #ffffff0d; color: #bfe3c9 }
.verdict p { flex: 1; margin: 0 }
.too-fine { background: #e8452c33; color: #ffd2c7 }
.choices { display: flex; justify-content: end; gap: 0.5rem }

/* Beside two buttons, the warning would be squeezed to a word or two on each line. */
@media (width < 32rem) {
  .too-fine { flex-wrap: wrap; row-gap: 0.3rem; padding-block: 0.5rem }
  .choices { width: 100% }
}
