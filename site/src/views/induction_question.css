fieldset { display: flex; flex-wrap: wrap; gap: .2rem 1.2rem; margin: 0; padding: .2rem .85rem .6rem; border: 1px solid var(--rule); border-radius: 8px }
legend { margin: 0; padding-inline: .4rem }
label { margin: 0 }
fieldset p { flex-basis: 100%; margin: 0 }
.preview { display: grid; grid-template-columns: 4.2rem minmax(0, 1fr); align-items: baseline; gap: .05rem .4rem }
