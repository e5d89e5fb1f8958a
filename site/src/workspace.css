.one-at-a-time { display: flex; flex-direction: column }
.deck { position: relative; flex: 1 }
.switcher { flex: none; gap: 0; border-top: 1px solid var(--border) }
.switcher :global([role=tab]) { flex: 1; justify-content: center; min-height: 3rem }

@media screen {
  .layer { position: absolute; inset: 0 }
  .behind { visibility: hidden }
}
