.composer { display: grid; grid-template-columns: minmax(0, 1fr) minmax(0, 39rem); align-items: start; gap: 1.5rem }

.quotes, .preview { background: var(--card); border: 1px solid var(--border); border-radius: var(--radius) }
.quotes { padding: 0.75rem 1.25rem }
.hint { margin: 0.5rem 0; color: var(--muted-foreground); font-size: 0.8125rem }
.turn > header > button { margin-inline-start: auto }
textarea { width: 100%; min-height: 2.25rem; margin-block-start: 0.5rem }

.preview { position: sticky; top: 4rem }

.preview > header {
  display: flex;
  flex-wrap: wrap;
  align-items: center;
  justify-content: space-between;
  gap: 0.5rem;
  padding: 0.625rem 1rem;
  border-block-end: 1px solid var(--border);
}

.preview h2 { margin: 0; margin-inline-end: auto; font-size: 0.9375rem }

.width { display: flex; align-items: center; gap: 0.625rem; padding: 0.5rem 1rem; border-block-end: 1px solid var(--border); font-size: 0.8125rem }
.width label { flex: none; margin: 0; color: var(--muted-foreground); font-size: inherit; font-weight: 500 }
.width input { flex: none; width: 4rem }
.width p { margin: 0 }

pre {
  max-height: calc(100dvh - 13.5rem);
  margin: 0;
  padding: 1rem;
  overflow: auto;
  font: 0.78rem / 1.55 var(--font-mail);
  background: none;
  border: 0;
  tab-size: 8;
  white-space: pre;
}

.quoted { color: var(--muted-foreground) }

.tray {
  position: sticky;
  bottom: 1rem;
  z-index: 2;
  display: flex;
  align-items: center;
  gap: 0.5rem;
  width: fit-content;
  margin: 1rem auto 0;
  padding: 0.5rem 0.5rem 0.5rem 1rem;
  background: var(--popover);
  border: 1px solid var(--border);
  border-radius: calc(var(--radius) + 4px);
  box-shadow: 0 8px 30px rgb(0 0 0 / 0.18);
}

@media (max-width: 64rem) {
  .composer { grid-template-columns: minmax(0, 1fr) }
  .preview { position: static }
}

@media print {
  .tray { display: none }
}
