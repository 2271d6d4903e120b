.sheet { --indent: 1.4rem }
.statement { margin-bottom: .9rem; padding-bottom: .9rem; border-bottom: 1px solid var(--rule) }
.lines { margin: .3rem 0 0; padding: 0; list-style: none }

/* The background draws a rule for each scope that the line is inside. */
.lines > li {
  --margin: min(var(--depth) * var(--indent), 45%);
  display: flex;
  flex-wrap: wrap;
  align-items: baseline;
  column-gap: .6rem;
  margin: 0;
  padding: .15rem 0 .15rem var(--margin);
  background: repeating-linear-gradient(to right, transparent 0 4px, var(--rule) 4px 6px, transparent 6px var(--indent)) 0 0 / var(--margin) 100% no-repeat;
}

.note { flex-basis: 100%; color: var(--muted-foreground); font: .8125rem/1.5 var(--font-sans) }
.note :global(var) { font-size: 1.2em }
.end { color: var(--rule); text-align: end }
.end.is-done { color: inherit }

@media (max-width: 40rem) {
  .sheet { --indent: .8rem }
}
