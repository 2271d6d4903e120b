fieldset { display: grid; gap: .3rem; margin: 0; padding: .2rem .85rem .7rem; border: 1px solid var(--rule); border-radius: 8px }
legend { margin: 0; padding-inline: .4rem }
label { margin: 0 }
