.toolbar { display: flex; align-items: center; gap: .2rem }
.toolbar > span { margin-inline-end: .4rem }
.key { display: flex; flex-wrap: wrap; gap: .2rem 1.4rem; margin: .7rem .4rem 0; padding: 0; color: var(--muted-foreground); font-size: .8125rem; list-style: none }
.key li { margin: 0 }
.key var { font-size: 1.25em }
