.board { display: grid; gap: 0.6rem }

.pile { position: relative; padding: 0.75rem; border-radius: var(--radius); background: var(--muted) }
.pile-worthy { background: var(--gold-wash) }
.pile-unplaced, .pile-out { margin-top: 0.6rem; border: 1px dashed var(--border); background: none }
.pile h2 { margin-bottom: 0.5rem; font-size: 1.15rem }
.pile :global(ul) { display: grid; gap: 0.35rem; min-height: 3.25rem; margin: 0; padding: 0; list-style: none }

.pile :global(li) {
  display: flex;
  align-items: center;
  min-width: 0;
  padding-inline: 0.35rem 0.6rem;
  border: 1px solid var(--border);
  border-radius: var(--radius);
  background: var(--card);
}

.pile :global(li:has([aria-current])) { border-color: var(--primary); box-shadow: 0 0 0 1px var(--primary) }

/* This lies over the empty list, which still has to take the drop. */
.hint {
  position: absolute;
  inset: auto 0 1.6rem;
  color: var(--muted-foreground);
  text-align: center;
  pointer-events: none;
}

.poem-row { display: flex; flex: 1; align-items: center; gap: 0.5rem; min-width: 0; padding-block: 0.35rem; text-align: start }
.rank { min-width: 1.4rem; font-family: var(--font-heading); font-size: 1.3rem; text-align: center }
.rank:empty { min-width: 0 }
.names { display: grid; flex: 1; min-width: 0; line-height: 1.3 }
.names > * { overflow: hidden; text-overflow: ellipsis; white-space: nowrap }
.names small { color: var(--muted-foreground) }
.names .fate { font-style: italic }
.commented { color: var(--primary-text) }

.line { display: flex; align-items: center; gap: 0.4rem }
.line hr { flex: 1; margin: 0; border: 0; border-top: 3px double var(--gold) }

/* The list stays beside a long poem. */
@media (min-width: 52rem) {
  .board { position: sticky; top: 4.5rem; max-height: calc(100dvh - 5.5rem); overflow-y: auto }
}
