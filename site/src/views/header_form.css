.header-form {
  display: grid;
  grid-column: 1 / -1;
  grid-template-columns: auto minmax(0, 1fr);
  align-items: center;
  gap: 0.375rem 1rem;
  padding: 1rem 1.25rem;
  background: var(--card);
  border: 1px solid var(--border);
  border-radius: var(--radius);
}

label, dt { margin: 0; color: var(--muted-foreground); font-size: 0.8125rem; font-weight: 500 }
select, input { width: 100%; min-width: 0; text-overflow: ellipsis }
.me { display: flex; gap: 0.375rem }
.ids { display: contents }
dd { margin: 0; font: 0.78rem / 1.55 var(--font-mail); overflow-wrap: anywhere }

/* An address is never cut short, since the email goes to it. */
.header-form :global(.chip), .header-form :global(.chip > :not(.chip-remove)) { height: auto; white-space: normal; overflow-wrap: anywhere; text-align: start }
.mistake { color: var(--destructive); text-decoration: underline wavy }

.problems { grid-column: 1 / -1; font-size: 0.8125rem; overflow-wrap: anywhere }
.problems p { margin: 0.125rem 0 0 }

@media (max-width: 40rem) {
  .header-form { grid-template-columns: minmax(0, 1fr); gap: 0.25rem; padding-inline: 0.75rem }
}
