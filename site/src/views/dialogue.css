.exchanges { display: grid; grid-template-columns: minmax(0, 1fr); gap: 1rem }

.exchange {
  padding: 0.75rem 1.25rem;
  background: var(--card);
  border: 1px solid var(--border);
  border-radius: var(--radius);
}

.turn { --indent: 0; margin-inline-start: calc(var(--indent) * 1.75rem); scroll-margin-block: 5rem }
.turn:focus { outline: 2px solid var(--voice); outline-offset: 2px; border-radius: 6px }
.indent-1 { --indent: 1 }
.indent-2 { --indent: 2 }
.indent-3 { --indent: 3 }
.indent-4 { --indent: 4 }
.indent-5 { --indent: 5 }
.indent-6 { --indent: 6 }

.speaker { width: auto; border-radius: 4px }
.speaker:hover { text-decoration: underline }
.speaker.doubtful { margin-inline: -0.25rem; padding-inline: 0.25rem; background: var(--warning-soft); text-decoration: underline dashed var(--warning-mark) }

.relation, .when { color: var(--muted-foreground); font-size: 0.8125rem; font-weight: 400; text-decoration: none }
.relation:hover { text-decoration: underline }

.turn > header { padding-inline-end: 6rem }
.tools { position: absolute; inset: 0.5rem 0 auto auto; display: flex; align-items: center; gap: 0.25rem; height: 1.5rem }
.tools input { margin: 0 }
.to-source { color: var(--muted-foreground) }

@media (hover: hover) {
  .turn:not(:hover, :focus-within) .to-source { opacity: 0 }
}

.pick { display: flex; align-items: center; gap: 0.375rem; margin: 0; color: var(--muted-foreground); font-size: 0.8125rem; font-weight: 400 }
.picked { background: var(--selected); border-radius: 2px; box-shadow: -0.5rem 0 var(--selected), 0.5rem 0 var(--selected) }
footer { display: flex; justify-content: end; margin: 0 -0.5rem -0.25rem }
footer button { color: var(--muted-foreground) }

@media print {
  .tools, footer { display: none }
}

@media (max-width: 40rem) {
  .exchange { padding-inline: 0.75rem }
  .turn > header { padding-inline-end: 3.25rem }
  .turn { margin-inline-start: calc(var(--indent) * 0.5rem) }
}
