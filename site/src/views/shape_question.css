.shapes { display: grid; grid-template-columns: repeat(4, minmax(0, 1fr)); gap: .4rem }

.shapes button {
  display: grid;
  align-content: start;
  justify-items: center;
  padding: .35rem .1rem .45rem;
  border: 1px solid var(--rule);
  border-radius: 8px;
  font-size: .78rem;
  line-height: 1.2;
  text-align: center;
}

.shapes button:hover { border-color: var(--logic) }

.shapes button[aria-pressed="true"] {
  border-color: var(--logic);
  background: color-mix(in srgb, var(--logic) 12%, transparent);
  box-shadow: inset 0 0 0 1px var(--logic);
}

.symbol { color: var(--logic); font: 1.35rem/1.3 var(--serif) }
.binder { display: grid; grid-template-columns: minmax(0, 3fr) minmax(0, 1.3fr) minmax(0, 2.6fr); gap: .6rem }

.definition {
  display: grid;
  justify-items: start;
  gap: .5rem;
  padding: .7rem .9rem;
  border-radius: 8px;
  background: color-mix(in srgb, var(--obtained) 9%, transparent);
  font-size: .9rem;
}

.definition button { border: 1px solid var(--obtained); background: var(--paper) }
.definition :global(var) { font-size: 1.15em }
