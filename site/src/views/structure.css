.structure { display: grid; gap: .6rem; margin-top: 1.75rem; overflow-wrap: anywhere }
h2 { margin: 0; font: 600 .85rem/1.4 var(--font-sans) }
h2 small { margin-inline-start: .3rem; color: var(--muted-foreground); font-size: inherit; font-weight: 400 }
ol { display: grid; gap: .25rem; margin: 0; padding: 0; list-style: none }
li { margin: 0; padding-inline-start: min(var(--depth) * 1.1rem, 50%) }

button {
  display: block;
  width: 100%;
  padding: .2rem .7rem;
  border: 1px solid var(--rule);
  border-radius: 6px;
  background: var(--paper);
  font: 1.05rem/1.45 var(--serif);
  text-align: start;
}

button.is-unread { border: 1px dashed color-mix(in srgb, var(--muted-foreground) 55%, transparent); background: none }
button:hover { border-color: var(--logic) }
button[aria-current] { border-color: var(--logic); box-shadow: 0 0 0 1px var(--logic) }

@media print {
  .structure { display: none }
}
