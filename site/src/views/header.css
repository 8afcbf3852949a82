header {
  display: flex;
  flex-wrap: wrap;
  align-items: center;
  gap: 0.5rem;
  padding-block: 0.75rem;
}

h1 {
  margin-inline-end: auto;
  font-size: 1.75rem;
}

.best { color: var(--primary); font-size: 0.75rem; font-weight: 700 }
