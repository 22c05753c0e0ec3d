.range, .range > span { display: flex; flex-wrap: wrap; align-items: center; gap: 0.375rem }
.range { margin-block: 0.25rem 0.5rem; color: var(--muted-foreground); font-size: 0.8125rem }
.range input { width: 3.75rem; height: 1.75rem; min-height: 0; padding: 0 0.375rem; text-align: center }

.pieces { max-height: 60dvh; margin-inline: -0.25rem; padding: 0.25rem; overflow-y: auto }
.piece { display: grid; grid-template-columns: minmax(0, 1fr) auto; align-items: start; border-radius: 6px }
.piece:hover { background: var(--muted) }
.piece > label { display: flex; align-items: baseline; gap: 0.375rem; min-height: 1.75rem; font-weight: 400; cursor: pointer }
.piece input { flex: none; align-self: start; margin-block-start: 0.3rem }
.piece > button { color: var(--muted-foreground) }
.piece > textarea { grid-column: 1 / -1; width: 100%; min-height: 2.25rem; margin-block: 0.25rem 0.5rem }

.ordinal { flex: none; min-width: 1.25rem; color: var(--muted-foreground); font-size: 0.75rem; font-variant-numeric: tabular-nums; text-align: end }
.prose, .code { min-width: 0; overflow-wrap: anywhere }
.prose { font: 1.0625rem / 1.5 var(--font-prose) }
.code { font: 0.8125rem / 1.6rem var(--font-mail); white-space: pre-wrap; tab-size: 8 }
.left-out :is(.prose, .code) { color: var(--muted-foreground); text-decoration: line-through }

@media (pointer: coarse) {
  .piece > label { padding-block: 0.375rem }
  .range input { height: 2.25rem }
}
