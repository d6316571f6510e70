.letter { display: grid; gap: 0.75rem; margin: 0 }
.letter p { margin: 0; font-family: var(--font-heading); font-size: 1.1rem; line-height: 1.55 }
figcaption { display: grid; color: inherit }
