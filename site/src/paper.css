h2, h3 { font-family: inherit; text-align: center; text-wrap: balance }
h2 { margin: 0 0 1.5rem; padding-bottom: 1.25rem; border-bottom: 3px double var(--input); font-size: 1.55rem; line-height: 1.3 }
h3 { margin: 1.6rem 0 0.5rem; font-size: 1em; font-variant: small-caps; letter-spacing: 0.05em }
p { margin: 0.55rem 0 }

.as-clause, .as-item, .as-bullet { padding-left: 1.9rem; text-indent: -1.9rem }
.as-item, .as-bullet { margin-left: 0.75rem }
.label { display: inline-block; min-width: 1.9rem; text-indent: 0; white-space: pre }

.bracketed { padding-block: 0.12em; background: var(--standing-soft); cursor: pointer }
.bracketed.label { line-height: normal }
.selected { box-shadow: 0 2px 0 var(--ring); scroll-margin-block: 5rem }
.struck { background: var(--secondary); color: var(--muted-foreground); text-decoration: line-through }
.marked { color: var(--destructive); font-style: italic }
.backers { padding-inline: 0.3em 0.1em }
b { color: var(--standing) }
mark { background: none; color: var(--standing); font-style: italic; font-weight: 600; white-space: nowrap }

[data-number]::before {
  content: attr(data-number);
  padding-inline: 1px;
  font: 700 0.62rem / 0 var(--font-sans);
  vertical-align: 0.65em;
}

.was {
  padding: 0.1rem 0.4rem;
  border-radius: 4px;
  background: var(--secondary);
  color: var(--muted-foreground);
  font: 0.6875rem var(--font-sans);
  letter-spacing: 0;
  white-space: nowrap;
  user-select: none;
}

@media print {
  .was { display: none }
}
