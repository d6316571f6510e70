.letters { display: grid; grid-template-columns: repeat(auto-fit, minmax(min(20rem, 100%), 1fr)); gap: 1rem }
.letter { display: grid; align-content: space-between; gap: 0.75rem; margin: 0 }
.letter p { margin: 0; font-family: var(--font-heading); font-size: 1.1rem; line-height: 1.55 }
figcaption { display: grid; color: inherit }
