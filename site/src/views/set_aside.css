.set-aside { margin: 1.75rem 0 0; padding: 0 .85rem; border: 1px solid var(--rule); border-radius: 8px }
summary { padding-block: .6rem; font: 600 .85rem/1.4 var(--font-sans) }
ul { margin: .5rem 0 .85rem }
li { white-space: pre-line; overflow-wrap: anywhere }

@media print {
  .set-aside { display: none }
}
