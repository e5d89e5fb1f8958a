header { display: flex; align-items: center; gap: 0.5rem }
header button { margin-inline: auto -0.5rem }
h3 { margin: 0; font-size: 0.875rem; white-space: nowrap }
p { margin: 0; font-size: 0.75rem }
.badge { background: var(--standing-soft); color: var(--standing) }
.alternative { margin-top: 0.6rem }
.seats { display: flex; flex-wrap: wrap; gap: 0.25rem; margin-top: 0.25rem }
.seat { gap: 0.3rem; padding-inline: 0.35rem 0.45rem; font-size: 0.6875rem }
