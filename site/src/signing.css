.signing { --gap: 0.75rem; padding-block: 0.75rem }
.progress { display: grid; flex: 1 1 8.5rem; gap: 0.25rem; max-width: 12rem; font-size: 0.9rem }
.progress progress { width: 100% }
