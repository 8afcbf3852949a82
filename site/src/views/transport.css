.transport {
  display: flex;
  align-items: center;
  gap: 0.375rem;
}

button { flex: none }
button[aria-pressed="true"] { background: var(--primary); color: var(--primary-foreground) }
.play { width: 5.5rem }
input { flex: 1; width: 0; min-width: 0; margin-inline: 0.375rem 0 }

.clock {
  min-width: 3.9em;
  text-align: end;
  white-space: nowrap;
  font-variant-numeric: tabular-nums;
}
