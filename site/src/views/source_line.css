.line { display: flex; width: max-content; min-width: 100%; min-height: 22px; padding-inline-end: 1rem }
.number { flex: none; width: 3rem; padding-inline-end: 0.75rem; color: var(--muted-foreground); font: 0.6875rem / 22px var(--font-mail); text-align: end; opacity: 0.7 }

/* A rail grows into place, so that a repaired line is seen to slide to its depth. */
.rail {
  flex: none;
  width: 13px;
  background: color-mix(in srgb, var(--voice) 7%, transparent);
  border-inline-start: 3px solid color-mix(in srgb, var(--voice) 65%, transparent);
}

@media (prefers-reduced-motion: no-preference) {
  .rail { transition: width 0.35s, border-color 0.35s }
  @starting-style { .found .rail { width: 0 } }
}

.text {
  width: auto;
  padding: 0 0.375rem;
  font: 0.8125rem / 22px var(--font-mail);
  text-align: start;
  white-space: pre;
  border-radius: 3px;
  tab-size: 8;
}

button.text:hover { background: var(--accent) }
.found { background: color-mix(in srgb, var(--highlight) 60%, transparent) }
.line:focus-within { background: var(--selected) }
.attribution .text { color: var(--muted-foreground); font-style: italic }
.dropped .text { color: var(--muted-foreground); text-decoration: line-through }
.repeat .text { color: var(--muted-foreground) }
@media (max-width: 40rem) {
  .number { width: 2.25rem; padding-inline-end: 0.5rem }
  .rail { width: 6px }
}

.badge { align-self: center; margin-inline-start: 0.5rem }
