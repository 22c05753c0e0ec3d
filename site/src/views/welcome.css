.welcome {
  display: grid;
  grid-template-columns: minmax(0, 5fr) minmax(0, 6fr);
  align-items: start;
  gap: 2.5rem 2rem;
  max-width: 76rem;
  margin-inline: auto;
  padding: 3rem 1.25rem;
}

hgroup { grid-column: 1 / -1; max-width: 46rem }
h1 { font: 600 clamp(2rem, 5vw, 3.25rem) / 1.1 var(--font-prose); letter-spacing: -0.02em }
hgroup p { margin-block-start: 1rem; font-size: 1.125rem; line-height: 1.5 }
.signs { color: var(--primary-text); white-space: nowrap }

.demo {
  display: grid;
  grid-template-columns: auto auto minmax(0, 1fr);
  align-items: center;
  gap: 1rem;
  min-height: 17rem;
  margin: 0;
  color: var(--muted-foreground);
}

.demo pre { margin: 0; padding: 0; background: none; border: 0; font: 0.75rem / 1.7 var(--font-mail) }
.demo > div { padding: 0.5rem 1rem; color: var(--foreground); background: var(--card); border: 1px solid var(--border); border-radius: var(--radius) }
.demo .speech { margin: 0; font-size: 0.9375rem; line-height: 1.35 }

@media (max-width: 64rem) {
  .welcome { grid-template-columns: minmax(0, 1fr); padding-block: 1.5rem }
}

@media (max-width: 40rem) {
  .demo { grid-template-columns: minmax(0, 1fr) }
  .demo > :global(svg) { justify-self: center; rotate: 90deg }
}
