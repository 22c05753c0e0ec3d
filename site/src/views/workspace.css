.workspace { max-width: 76rem; margin-inline: auto; padding: 0.5rem 1.25rem 6rem }
h1 { font: 600 clamp(1.375rem, 3vw, 1.875rem) / 1.2 var(--font-prose); overflow-wrap: anywhere }
header { display: flex; flex-wrap: wrap; align-items: start; justify-content: space-between; gap: 0.5rem 2rem; margin-block-end: 0.75rem }
hgroup { flex: 1 1 20rem }

#subject { scroll-margin-block-start: 5rem }
.tab-bar { position: sticky; top: 0; z-index: 3; margin-block-end: 1rem; background: var(--desk) }

.toolbar { display: flex; flex-wrap: wrap; align-items: center; justify-content: space-between; margin-block: -0.5rem 0.5rem }
.toolbar p { margin: 0; font-size: 0.8125rem }

.beside { display: grid; grid-template-columns: minmax(0, 1fr) 18rem; align-items: start; gap: 2rem }

.sidebar {
  position: sticky;
  top: 4rem;
  display: grid;
  grid-template-columns: minmax(0, 1fr);
  gap: 1.75rem;
  max-height: calc(100dvh - 5rem);
  padding: 0.25rem;
  overflow-y: auto;
}

@media (max-width: 56rem) {
  .beside { grid-template-columns: minmax(0, 1fr); gap: 1.25rem }
  .sidebar { display: contents }
  .sidebar > :global(.doubts) { order: -1 }
}

@media (max-width: 40rem) {
  .workspace { padding-inline: 0.75rem }
}

@media print {
  .beside { display: block }
  .sidebar, .tab-bar, .toolbar { display: none }
}
