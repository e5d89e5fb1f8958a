.preview { background: var(--secondary) }
.preview :global([role=tablist]) { align-self: end; border: 0; box-shadow: none }
.sheets { padding: 0 1rem 2rem }

.options {
  display: flex;
  flex-wrap: wrap;
  align-items: center;
  justify-content: center;
  gap: 0.25rem;
  min-height: 3rem;
  padding: 0.5rem 1rem;
  color: var(--muted-foreground);
  font-size: 0.8125rem;
}

.options label { margin-inline: 0.5rem; font-size: inherit }
.options [aria-pressed=true] { background: var(--card); box-shadow: 0 0 0 1px var(--input) }
.key { display: inline-flex; align-items: center; gap: 0.4rem; margin-inline: 0.4rem }

.to-mend { max-width: 46rem; margin: 0 auto 0.75rem; padding: 0.5rem; border-radius: 6px; background: var(--destructive-soft); font-size: 0.8125rem }
.to-mend h3 { margin: 0 0.5rem 0.2rem; font-size: inherit }
.to-mend ul { max-height: 8rem; margin: 0; padding: 0; overflow: auto; list-style: none }
.to-mend li { margin: 0 }
.to-mend button { display: block; width: 100%; padding: 0.25rem 0.5rem; border-radius: 4px }
.to-mend button:hover { background: var(--card) }

.paper > header { display: flex; align-items: center; justify-content: space-between; gap: 1rem; min-height: 2rem; margin-bottom: 0.75rem; font: 0.75rem var(--font-sans) }
.caption { color: var(--muted-foreground); font-size: 0.6875rem; letter-spacing: 0.1em; text-transform: uppercase }
.paper select { flex: none; max-width: 60%; width: auto; min-height: 1.75rem; padding-block: 0; font-size: inherit }
.comparison > p { margin: 0 0 1rem; font: 0.8125rem var(--font-sans) }
del { color: var(--destructive) }
ins { color: var(--success) }

@media print {
  .preview { background: none }
  .preview > header, .options, .to-mend, select { display: none }
}
