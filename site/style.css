@import "stet/look";

@palette { color: #3d4fc4; gray: warm }

:root {
  --radius: 10px;
  --font-prose: Charter, "Bitstream Charter", "Sitka Text", Cambria, Georgia, serif;
  --font-mail: ui-monospace, "SF Mono", Menlo, Consolas, "DejaVu Sans Mono", monospace;
  --desk: light-dark(#f7f5f0, #141312);
  --highlight: light-dark(#fdf0b8, #4a3f14);
}

html, body { background: var(--desk) }

/* Each speaker has a color, and gray is for the unattributed. */
.voice-0 { --voice: light-dark(#6b665e, #aaa49a) }
.voice-1 { --voice: light-dark(#3d4fc4, #9aa8ff) }
.voice-2 { --voice: light-dark(#b4431c, #ff9f78) }
.voice-3 { --voice: light-dark(#0b7466, #5fd4c0) }
.voice-4 { --voice: light-dark(#a3338c, #f29ade) }
.voice-5 { --voice: light-dark(#846200, #e5c158) }
.voice-6 { --voice: light-dark(#146c9e, #74c6f5) }
.voice-7 { --voice: light-dark(#4a7512, #a6d46a) }
.voice-8 { --voice: light-dark(#b82848, #ff93a8) }

.face {
  flex: none;
  width: 2rem;
  height: 2rem;
  color: var(--voice);
  background: color-mix(in srgb, var(--voice) 15%, var(--card));
  font-size: 0.75rem;
}

.face.nameless { background: var(--card); border: 1px dashed var(--voice) }

.top-bar {
  display: flex;
  align-items: center;
  gap: 0.5rem;
  max-width: 76rem;
  min-height: 3.75rem;
  margin-inline: auto;
  padding-inline: 1.25rem;
}

.top-bar .brand { display: flex; align-items: center; gap: 0.5rem; margin-inline-end: auto; font-weight: 600 }

/* One turn of a conversation. A thread runs from a face down to the turn that responds to it. */
.turn {
  position: relative;
  display: grid;
  grid-template-columns: 2rem minmax(0, 1fr);
  gap: 0 0.75rem;
  padding-block: 0.5rem;
}

.turn > .face { grid-row: 1 / 3; z-index: 1 }
.turn > header { display: flex; flex-wrap: wrap; align-items: center; gap: 0 0.5rem; min-height: 1.5rem }
.turn .speaker { color: var(--voice); font-weight: 600 }

.turn.leads-on::before {
  content: "";
  position: absolute;
  inset: 2.75rem auto -0.25rem calc(1rem - 1px);
  border-inline-start: 2px solid color-mix(in srgb, var(--voice) 25%, transparent);
}

.speech { font-family: var(--font-prose); font-size: 1.0625rem; line-height: 1.5 }
.speech p { margin: 0; white-space: pre-line; overflow-wrap: anywhere }
.speech > * + * { margin-block-start: 0.6rem !important }
mark { padding: 0; color: inherit; background: linear-gradient(transparent 58%, var(--highlight) 58%); border-radius: 0 }
.listing { overflow: hidden; border: 1px solid var(--border); border-radius: 6px; margin-block-start: 0.25rem; --selected: var(--highlight) }
.listing * { tab-size: 8 }

.sidebar section > h2 {
  margin-block-end: 0.5rem;
  color: var(--muted-foreground);
  font-size: 0.75rem;
  font-weight: 600;
  letter-spacing: 0.06em;
  text-transform: uppercase;
}

.side-list { display: grid; grid-template-columns: minmax(0, 1fr); gap: 0.5rem; margin: 0 0 0.75rem; padding: 0; list-style: none }
.side-list li { display: flex; align-items: center; gap: 0.625rem; margin: 0 }
.side-list li > div { display: grid; flex: 1; min-width: 0; overflow-wrap: anywhere }
.side-list small { color: var(--muted-foreground) }

.wide-dialog { width: min(46rem, 100vw - 2rem); max-width: none }
.page { min-height: 100dvh }
.drop-zone.dropping { outline: 3px dashed var(--ring); outline-offset: -0.5rem }
