.ask { display: grid; flex: 1; gap: 0.4rem }
.ask .picker { display: grid; grid-template-columns: minmax(0, 1fr) auto; align-items: start; gap: 0.5rem }
.ask :global(input) { width: 100% }
