.invitation {
  display: grid;
  flex: 1;
  place-content: center;
  justify-items: center;
  gap: 0.375rem;
  padding: 1.25rem 2.5rem;
  border: 1px dashed #2a425a;
  border-radius: var(--radius);
  color: var(--muted-foreground);
  text-align: center;
}

.invitation strong { color: var(--foreground); font-size: 1rem }
.invitation :global(svg) { width: 2rem; height: 2rem; color: var(--primary) }
