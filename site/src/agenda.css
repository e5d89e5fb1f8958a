.group { padding: 0.9rem 0.5rem 0.5rem }
.group + .group { border-top: 1px solid var(--border) }
h3 { display: flex; justify-content: space-between; align-items: center; margin: 0 0.5rem; font-size: 0.875rem }
.group > p { margin: 0.1rem 0.5rem 0; font-size: 0.75rem }
ol { margin: 0.4rem 0 0; padding: 0; list-style: none }
li { margin: 0 }
.empty { margin: 1rem }

.dispute { display: flex; align-items: baseline; gap: 0.25rem; width: 100%; padding: 0.5rem; border-radius: 6px }
.dispute:hover { background: var(--secondary) }
.dispute[aria-current=true] { background: var(--selected) }
.reference { flex: 0 0 1.75rem; color: var(--warning); font-size: 0.75rem; font-weight: 700 }
.details { display: grid; flex: 1; gap: 0.2rem; min-width: 0 }
.line { display: flex; flex-wrap: wrap; justify-content: space-between; align-items: baseline; gap: 0.2rem 0.6rem }
.excerpt { flex: 1 1 7rem }
small { white-space: nowrap }
.address { color: var(--muted-foreground); font-size: 0.75rem }
