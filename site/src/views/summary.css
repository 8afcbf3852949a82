.heading { display: flex; align-items: end; justify-content: space-between; gap: 0.5rem }
.score { color: var(--muted-foreground); white-space: nowrap }
.score strong { color: var(--primary); font-size: 2.75rem; line-height: 1 }
.colonies :global(th), .colonies :global(td) { background: var(--card) }
