.inspector { display: grid; grid-template-columns: 15rem minmax(0, 1fr); align-items: start; gap: 1.5rem }
.controls { position: sticky; top: 4rem; display: grid; grid-template-columns: minmax(0, 1fr); gap: 0.75rem }

.stages { display: grid; gap: 0.125rem; border: 0; box-shadow: none }

.stages :global([role="tab"]) {
  display: grid;
  grid-template-columns: auto 1fr;
  justify-items: start;
  gap: 0 0.75rem;
  height: auto;
  margin: 0;
  padding: 0.5rem 0.75rem;
  border: 1px solid transparent;
  border-radius: var(--radius);
  box-shadow: none;
}

.stages :global([aria-selected="true"]) { background: var(--card); border-color: var(--border) }
.stages :global([aria-selected="true"]) .step { color: var(--primary-foreground); background: var(--primary) }

.step { display: grid; grid-row: 1 / 3; place-items: center; width: 1.625rem; height: 1.625rem; font-size: 0.8125rem; background: var(--accent); border-radius: 50% }
.step:empty::before { content: ">" }
.title { color: var(--foreground) }
.tally { color: var(--muted-foreground); font-weight: 400 }

.sheet { margin: 0; padding: 0; background: var(--card); border: 1px solid var(--border); border-radius: var(--radius) }
.description { margin: 0; padding: 0.75rem 1rem; border-block-end: 1px solid var(--border) }
.source { height: calc(100dvh - 16.5rem); min-height: 22rem; padding-block: 0.5rem; overflow: auto }

@media (max-width: 56rem) {
  .inspector { grid-template-columns: minmax(0, 1fr); gap: 0.75rem }
  .controls { position: static }
  .stages { grid-auto-flow: column; overflow-x: auto }
}
