h2, ol { font-family: var(--font-treaty) }
ol { padding-left: 1.25rem; font-size: 1rem }
li + li { margin-top: 0.4rem }
dl { display: grid; grid-template-columns: auto 1fr; gap: 0.4rem 0.75rem; align-items: baseline }
dt { padding: 0.1rem 0.5rem; border-radius: 4px; background: var(--standing-soft); color: var(--standing); text-align: center }
dd { margin: 0 }
