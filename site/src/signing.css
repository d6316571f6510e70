.signing { padding-block: 0.75rem }
.progress { display: grid; flex: 0 1 10rem; gap: 0.25rem; margin-inline-end: 0.75rem; font-size: 0.9rem }
.progress progress { width: 100% }
