.progress { display: flex; flex: 1 1 16rem; align-items: center; justify-content: center; gap: 0.75rem; min-width: 0 }
p { margin: 0; font-size: 0.8125rem; white-space: nowrap }
.notches { display: flex; flex: 0 1 20rem; min-width: 0 }

/* The gap between notches is a share of each, so that any number of them fit. */
button {
  flex: 1;
  min-width: 0;
  min-height: 0;
  height: 1.5rem;
  padding: 0;
  border: 0;
  border-radius: 0;
  background: linear-gradient(var(--standing) 0 0) center / 86% 0.5rem no-repeat;
}

.is-deleted, .is-moot { --standing: var(--success) }
button:hover, button[aria-current=true] { background-size: 86% 1.1rem }
