.heading { display: flex; align-items: end; justify-content: space-between; gap: 0.5rem }
.total { color: var(--muted-foreground); white-space: nowrap }
.total strong { color: var(--primary); font-size: 2.75rem; line-height: 1 }

.details {
  display: flex;
  flex: 1 1 auto;
  flex-direction: column;
  gap: 0.625rem;
  min-height: 0;
  margin: 0;
  padding: 0;
  overflow-y: auto;
}
