.doubt {
  display: grid;
  grid-template-columns: minmax(0, 1fr);
  gap: 0.125rem;
  width: 100%;
  padding: 0.5rem 0.75rem;
  text-align: start;
  white-space: normal;
  overflow-wrap: anywhere;
  background: var(--warning-soft);
  border: 1px solid color-mix(in srgb, var(--warning-mark) 35%, transparent);
  border-radius: var(--radius);
}

.doubt:hover { border-color: var(--warning-mark) }
.doubt q { font-family: var(--font-prose); font-size: 0.9375rem }
.settled { display: flex; align-items: center; gap: 0.5rem; margin: 0; color: var(--success) }

.bar { height: 3px; margin-block-start: 0.25rem; background: var(--voice); border-radius: 2px; opacity: 0.6 }
.people small { width: 5rem; text-align: end }
