.progress { min-width: 13rem; color: var(--muted-foreground) }
.finder { min-height: 3rem }
.shelves { margin: -0.5rem 0 0; padding: 0; list-style: none }
.shelves h2 {
  padding-block: 1.25rem 0.5rem;
  font-size: 0.8rem;
  letter-spacing: 0.06em;
  text-transform: uppercase;
  color: var(--muted-foreground);
}
.shelves li { margin: 0; padding-block-end: 0.375rem }

.shelf-item {
  display: flex;
  align-items: center;
  gap: 0.5rem;
  padding: 0.625rem 0.75rem 0.625rem 1rem;
  border: 1px solid var(--border);
  border-radius: var(--radius);
  background: var(--card);
}
.shelf-item.urgent { border-color: var(--warning-mark); background: var(--warning-soft) }
.shelf-item > div {
  display: grid;
  flex: 1;
  justify-items: start;
  min-width: 0;
  overflow-wrap: anywhere;
}
.shelf-item small { color: var(--muted-foreground) }
.shelf-item button { min-height: 2.75rem }

@media (max-width: 40rem) {
  .progress { width: 100% }
}
