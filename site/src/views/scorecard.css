.ladder {
  display: grid;
  grid-auto-columns: 1fr;
  grid-auto-flow: column;
  gap: 3px;
  margin: 0;
  padding: 0;
  list-style: none;
}

li { display: grid; margin: 0; padding-block: 0.375rem; border-radius: 7px; background: var(--muted); text-align: center }
li small { font-size: 0.6875rem; white-space: nowrap }
li[aria-current="true"] { background: var(--primary) }
li[aria-current="true"] * { color: var(--primary-foreground) }
.answers { flex: none }
.answers :global(th), .answers :global(td) { background: var(--card) }
