.tiles {
  display: grid;
  grid-template-columns: repeat(auto-fill, minmax(min(19rem, 100%), 1fr));
  gap: 1rem;
  padding: 0;
  list-style: none;
}

.tile { display: flex; flex-direction: column; gap: 0.4rem; height: 100%; color: inherit; text-decoration: none }
.tile:hover { border-color: var(--primary) }
.tile > * { margin: 0 }
.tile h3 { font-size: 1.6rem }
.tile .row { margin-top: auto; padding-top: 0.6rem }
