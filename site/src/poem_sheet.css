.sheet {
  padding: clamp(1.25rem, 4vw, 2.75rem);
  border: 1px solid var(--border);
  border-top: 3px solid var(--gold);
  border-radius: 2px;
  background: var(--paper);
  box-shadow: 0 1px 6px rgb(0 0 0 / 0.06);
  font-family: var(--font-heading);
  overflow-wrap: anywhere;
}

h2 { margin: 0; font-size: 1.7rem }
.pen-name { margin-block: 0.2rem 1.5rem; color: var(--muted-foreground); font-size: 1.1rem; font-style: italic }
.verse { font-size: clamp(1.02rem, 3.5vw, 1.2rem); line-height: 1.6; white-space: pre-wrap }

/* A line that has to wrap is indented, so that it isn't taken for two. */
.verse p { min-height: 1.6em; margin: 0; padding-inline-start: 1.5em; text-indent: -1.5em }
