.screens { margin-top: -1rem; display: flex; gap: 1.5rem; border-bottom: 1px solid var(--border) }

.screens a {
  margin-bottom: -1px;
  padding-block: 0.5rem;
  border-bottom: 2px solid transparent;
  color: var(--muted-foreground);
  font-weight: 500;
  text-decoration: none;
}

.screens a:hover { color: var(--foreground) }
.screens a[aria-current] { border-color: var(--primary); color: var(--foreground) }
