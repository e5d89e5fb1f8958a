p { margin: 0.4rem 0 0.75rem }
dl { display: grid; grid-template-columns: auto 1fr; gap: 0.45rem 0.9rem; align-items: baseline; margin: 0 }
dt { color: var(--primary-text); font: 0.75rem var(--font-source) }
dd { margin: 0; font-size: 0.8125rem }
