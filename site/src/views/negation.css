.negation { margin-top: .7rem }
.switch { display: flex; flex-wrap: wrap; align-items: center; justify-content: space-between; gap: .5rem; margin-block: 1rem 1.6rem; color: var(--muted-foreground); font: .9rem var(--font-sans) }
h2 { margin: 0 0 .4rem; font-size: 1.15rem; font-weight: 600 }
ol { margin: 0; padding: 0; list-style: none }

li {
  display: grid;
  grid-template-columns: minmax(0, 1fr) auto minmax(0, 1.25fr);
  align-items: baseline;
  column-gap: .9rem;
  margin: 0;
  padding-block: .55rem;
  border-top: 1px solid var(--rule);
  font-size: .95em;
}

.arrow { color: var(--muted-foreground) }
small { grid-column: 3; color: var(--muted-foreground); font: .8125rem/1.5 var(--font-sans) }

@media (max-width: 40rem) {
  small { grid-column: 1 / -1 }
}
