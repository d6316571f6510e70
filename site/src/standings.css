.pen-name { font-family: var(--font-heading); font-size: 1.1rem; font-style: italic }
.rank { display: inline-flex; align-items: center; gap: 0.35rem }
.star { display: inline-flex; color: var(--gold) }
.star :global(svg) { width: 0.9em; height: 0.9em; fill: currentColor }
.legend { display: flex; align-items: baseline; gap: 0.4rem; font-size: 0.9rem }
