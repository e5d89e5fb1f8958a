@import "stet/look";

@palette { color: #17506b; gray: warm }

:root {
  --font-size: 0.875rem;
  --font-treaty: "Iowan Old Style", "Palatino Linotype", Palatino, Georgia, "Liberation Serif", serif;
  --font-source: ui-monospace, Menlo, Consolas, "Liberation Mono", monospace;
}

/* Each delegation has a color. None of them is red, which means opposition. */
.seat-1 { --seat: light-dark(#1f66b3, #7db6f5) }
.seat-2 { --seat: light-dark(#7a45b5, #c3a0f2) }
.seat-3 { --seat: light-dark(#0b7d78, #58cfc6) }
.seat-4 { --seat: light-dark(#46525f, #b1bdca) }
.seat-5 { --seat: light-dark(#a8610a, #eeb05c) }
.seat-6 { --seat: light-dark(#ab3689, #f096d5) }
.seat-7 { --seat: light-dark(#5b7716, #afd062) }
.seat-8 { --seat: light-dark(#77533b, #d0ab90) }

/* So does each way that a bracket can stand. */
.is-open { --standing: var(--warning); --standing-soft: var(--warning-soft) }
.is-agreed { --standing: var(--success); --standing-soft: var(--success-soft) }
.is-waiting { --standing: var(--primary-text); --standing-soft: light-dark(#e3f0fa, #17303f) }
.is-deleted, .is-moot { --standing: var(--muted-foreground); --standing-soft: var(--secondary) }

.masthead {
  display: flex;
  flex-wrap: wrap;
  align-items: center;
  gap: 0.5rem 2rem;
  padding: 0.6rem 1rem;
  background: #0f2c3c;
  color: #f3efe6;
}

.masthead h1 { margin: 0; font: 600 1.3rem var(--font-treaty); letter-spacing: 0; white-space: nowrap }
.commands { display: flex; margin-left: auto }
.commands > .ghost { color: inherit }
.commands > .ghost:is(:hover, :active, [aria-expanded=true]) { background: #fff2 }
.masthead .progress { background: none }
.masthead h1 b { color: #f0b44c }

.pane { display: flex; flex-direction: column; min-width: 0 }
.pane > * { flex: none }
.pane > .pane-body { flex: 1; min-height: 0 }

.pane > header {
  display: flex;
  align-items: center;
  gap: 0.25rem;
  height: 2.9rem;
  padding-inline: 1rem 0.5rem;
  border-bottom: 1px solid var(--border);
  background: var(--background);
}

.pane > header > :first-child { margin: 0 auto 0 0 }
.pane > header h2 { font-size: 0.875rem }

.paper {
  max-width: 46rem;
  margin-inline: auto;
  padding: 1rem clamp(1rem, 6%, 3.5rem) 3rem;
  background: var(--card);
  box-shadow: 0 0 0 1px var(--border), 0 6px 18px -8px #0003;
  font: 1.0625rem / 1.7 var(--font-treaty);
  overflow-wrap: break-word;
}

.excerpt {
  display: -webkit-box;
  -webkit-box-orient: vertical;
  -webkit-line-clamp: 2;
  overflow: hidden;
  font: 0.9375rem / 1.3 var(--font-treaty);
  overflow-wrap: anywhere;
}

@media screen {
  .app { display: flex; flex-direction: column; height: 100dvh }
  .app > main { flex: 1; min-height: 0 }
  .pane { height: 100% }
  .pane-body { overflow: auto }
}

@media (max-width: 700px) {
  .masthead { gap: 0 0.5rem; padding: 0.4rem 0.5rem 0.4rem 1rem }
  .masthead h1 { font-size: 1rem }
  .commands > .ghost { padding-inline: 0.4rem }
  .masthead .progress { order: 1; flex-basis: 100%; padding-right: 0.5rem }
}

/* A printout has only the preview, freed from the panes around it. */
@media print {
  .masthead, main :has(.preview) > :not(.preview, :has(.preview)) { display: none !important }
  main :has(.preview) { display: contents !important }
  .paper { box-shadow: none }
}
