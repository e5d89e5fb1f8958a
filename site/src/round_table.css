figure { margin: 0; padding: 0.75rem 1rem; border-bottom: 1px solid var(--border) }
.room { position: relative; max-width: 22rem; height: 10.5rem; margin-inline: auto }
svg { width: 100%; height: 100% }
ellipse { fill: var(--secondary); stroke: var(--border) }
line { stroke: var(--destructive); opacity: 0.08; transition: opacity 0.2s }
line.lit { opacity: 0.55 }

.count, .placard { position: absolute; translate: -50% -50%; font-size: 0.6875rem; font-weight: 700; text-align: center }
.count { min-width: 1.1rem; border-radius: 1rem; background: var(--card); color: var(--destructive); line-height: 1.1rem }

.placard {
  width: auto;
  padding: 0.3rem 0.55rem;
  border-radius: 4px;
  background: var(--seat);
  color: var(--card);
  letter-spacing: 0.06em;
  white-space: nowrap;
}

.crowded { height: 18rem }
.crowded .placard { padding: 0.15rem 0.3rem; font-size: 0.625rem }
.placard[aria-pressed=true] { box-shadow: 0 0 0 2px var(--background), 0 0 0 4px var(--seat) }

figcaption { display: flex; justify-content: center; gap: 0.6rem; margin-top: 0.25rem; color: var(--muted-foreground); font-size: 0.75rem }
figcaption button { font-size: inherit }
