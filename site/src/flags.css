.flag {
  display: inline-grid;
  place-items: center;
  flex: none;
  box-sizing: border-box;
  min-width: var(--flag-size, 1.125rem);
  height: var(--flag-size, 1.125rem);
  padding-inline: 0.15em;
  border: 1px solid var(--seat);
  border-radius: var(--flag-size, 1.125rem);
  background: var(--seat);
  color: var(--card);
  font: 700 calc(var(--flag-size, 1.125rem) * 0.6) / 1 var(--font-sans);
  text-indent: 0;
  white-space: nowrap;
  print-color-adjust: exact;
}

.flag::before { content: attr(data-initial) / "" }
.is-prefers { outline: 1px solid var(--seat); outline-offset: 1px; margin-inline: 2px }
.is-silent { border: 1px dotted var(--input); background: none; color: var(--input) }

.is-opposes {
  background: var(--destructive-soft);
  border-color: var(--destructive);
  border-radius: 2px;
  color: var(--destructive);
}

.tally { --flag-size: 0.9rem; display: inline-flex; flex-wrap: wrap; gap: 2px; vertical-align: 0.12em }
