.editor { position: relative; min-height: 100% }

/* These two have to wrap alike, so they share everything that affects where a letter falls. */
.editor > pre, .editor > textarea {
  box-sizing: border-box;
  margin: 0;
  padding: 1rem;
  border: 0;
  border-radius: 0;
  background: none;
  box-shadow: none;
  font: 0.8125rem / 1.375rem var(--font-source);
  font-variant-ligatures: none;
  letter-spacing: 0;
  tab-size: 4;
  white-space: pre-wrap;
  overflow-wrap: break-word;
  overflow: hidden;
}

.editor > textarea {
  position: absolute;
  inset: 0;
  width: 100%;
  height: 100%;
  max-height: none;
  field-sizing: fixed;
  outline: 0;
  color: transparent;
  caret-color: var(--foreground);
  resize: none;
}

textarea::selection { background: #3b8fd440; color: transparent }
.pane:has(textarea:focus) > header { border-color: var(--ring) }

.as-heading, .as-roll_call, .as-escape, .as-reference { color: var(--primary-text) }
.as-open, .as-bar, .as-close { color: var(--standing); -webkit-text-stroke: 0.7px }
.as-tag { color: var(--success) }
.against { color: var(--destructive) }
.selected { background: var(--selected) }
.editor .wrong { background: var(--destructive-soft); text-decoration: wavy underline var(--destructive) }

/* Its height is fixed so that the editor doesn't jump as the caret enters and leaves brackets. */
.dock {
  height: min(14rem, 40%);
  padding: 0.5rem 1rem;
  overflow: auto;
  border-top: 1px solid var(--border);
  background: var(--card);
}

.dock h3 { margin: 0.4rem 0; font-size: 0.875rem }
.problems { margin: 0; padding: 0; color: var(--destructive); list-style: none }
.problems button { width: 100%; padding: 0.4rem 0.6rem; border-radius: 6px; background: var(--destructive-soft) }
