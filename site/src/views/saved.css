.saved { grid-column: 1 / -1; outline: none }
h2 { margin-bottom: .8rem; font-size: 1.35rem; font-weight: 500 }
ul { margin: 0; padding: 0; border: 1px solid var(--rule); border-radius: 8px; background: var(--paper); list-style: none }
li { display: flex; align-items: center; gap: .6rem; margin: 0; padding: .45rem .6rem .45rem 1.1rem }
li + li { border-top: 1px solid var(--rule) }
a { flex: 1; color: inherit; font: 1.1rem/1.4 var(--serif); text-decoration: none; overflow-wrap: anywhere }
a:hover { text-decoration: underline }
