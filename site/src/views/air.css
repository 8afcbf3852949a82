.air { display: flex; align-items: center; gap: 0.75rem }
button { flex: none }

.tank {
  display: flex;
  flex: 1;
  flex-wrap: wrap;
  justify-content: space-between;
  gap: 0 0.75rem;
  min-width: 0;
  font-size: 0.8125rem;
}

.breaths { color: #8fd8ff; font-variant-numeric: tabular-nums }
.gauge { display: flex; flex-basis: 100%; gap: 2px; margin-top: 0.1875rem }
.gauge span { flex: 1; height: 0.5rem; border-radius: 2px; background: #8fd8ff }
.gauge .spent { background: var(--secondary) }

@media (width < 32rem) {
  .where { flex-basis: 100% }
}
