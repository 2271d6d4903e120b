.offers { display: grid; gap: .5rem; margin: 0; padding: 0; list-style: none }
.offers li { margin: 0 }
.offer, details { border: 1px solid var(--rule); border-radius: 8px }

.offer {
  display: grid;
  grid-template-columns: 4.2rem minmax(0, 1fr);
  align-items: baseline;
  gap: .05rem .4rem;
  width: 100%;
  padding: .6rem .85rem;
  text-align: start;
}

.offer:hover { border-color: var(--primary) }
.offer[aria-pressed="true"] { border-color: var(--primary); background: none; box-shadow: inset 0 0 0 1px var(--primary) }
.offer small { color: var(--muted-foreground) }
.heading, .remark { grid-column: 1 / -1 }
.heading { display: flex; align-items: center; justify-content: space-between; margin-bottom: .1rem }
.remark { margin-top: .15rem }

details { margin: 0; padding: 0 .85rem }
summary { padding-block: .6rem; font-weight: 600 }
details form { gap: .6rem; margin: 0; padding-bottom: .85rem }
