.workspace { max-width: 76rem; margin-inline: auto; padding: 0.5rem 1.25rem 6rem }
h1 { font: 600 clamp(1.375rem, 3vw, 1.875rem) / 1.2 var(--font-prose); overflow-wrap: anywhere }
hgroup { margin-block-end: 1rem }

#subject { scroll-margin-block-start: 5rem }
.tab-bar { position: sticky; top: 0; z-index: 3; margin-block-end: 1rem; background: var(--desk) }

.beside { display: grid; grid-template-columns: minmax(0, 1fr) 18rem; align-items: start; gap: 2rem }

.sidebar {
  position: sticky;
  top: 4rem;
  display: grid;
  grid-template-columns: minmax(0, 1fr);
  gap: 1.75rem;
  max-height: calc(100dvh - 5rem);
  padding: 0.25rem;
  overflow-y: auto;
}

@media (max-width: 56rem) {
  .beside { grid-template-columns: minmax(0, 1fr) }
  .sidebar { position: static; max-height: none }
}

@media (max-width: 40rem) {
  .workspace { padding-inline: 0.75rem }
}

@media print {
  .beside { display: block }
  .sidebar, .tab-bar { display: none }
}
