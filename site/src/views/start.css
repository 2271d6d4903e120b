.start {
  display: grid;
  grid-template-columns: minmax(0, 1fr) minmax(0, 1fr);
  gap: 2.5rem 4rem;
  max-width: 80rem;
  margin-inline: auto;
  padding: 1.5rem 1.5rem 4rem;
}

.pitch { align-self: center }
.missing { margin-bottom: 1.5rem }
h1 { font-size: clamp(2.2rem, 5vw, 3.5rem); font-weight: 500; line-height: 1.05; letter-spacing: -.02em }
h1 em { color: var(--chosen); white-space: nowrap }
.lead { margin-block: 1.1rem 1.8rem; color: var(--muted-foreground); font-size: 1.1rem; line-height: 1.55 }
textarea { min-height: 4.6rem; background: var(--paper); font: 1.2rem/1.45 var(--serif) }
form { gap: .6rem }
form > small { margin: 0 }
form > button { justify-self: start; margin-top: .4rem }

.showpiece { margin: 0 }
.showpiece :global(.sheet) { font-size: 1.05rem }

.shelf { grid-column: 1 / -1 }
h2 { margin-bottom: .8rem; font-size: 1.35rem; font-weight: 500 }
ul { margin: 0; padding: 0; list-style: none }
li { margin: 0 }
.examples { display: grid; grid-template-columns: repeat(auto-fill, minmax(min(19rem, 100%), 1fr)); gap: .9rem }

.examples button {
  display: grid;
  grid-template-columns: minmax(0, 1fr);
  align-content: start;
  gap: .25rem;
  width: 100%;
  height: 100%;
  padding: .9rem 1.1rem;
  border: 1px solid var(--rule);
  border-radius: 8px;
  background: var(--paper);
  text-align: start;
}

.examples button:hover { border-color: var(--primary); box-shadow: var(--lift) }
.examples small { color: var(--muted-foreground); font-weight: 600 }
.examples button > span { font: 1.1rem/1.4 var(--serif) }

@media (max-width: 56rem) {
  .start { grid-template-columns: minmax(0, 1fr); gap: 2rem; padding-inline: 1rem }
  .showpiece { order: 1 }
}
