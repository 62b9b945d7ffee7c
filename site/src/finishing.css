.finishing { justify-content: center }
.finishing button { min-height: 2.75rem; padding-inline: 1.2rem; font-size: 1rem }
