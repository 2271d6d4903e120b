.facts { padding: .6rem .9rem; border-radius: 8px; background: color-mix(in srgb, var(--rule) 35%, transparent) }
h3 { margin: 0; color: var(--muted-foreground); font: 600 .8rem/1.6 var(--font-sans) }
ul { margin: 0; padding-inline-start: 1.1rem }
li { margin: .1rem 0 }
textarea { min-height: 6.5rem }
p:not(.math) :global(var) { font-size: 1.15em }
