.workspace {
  display: grid;
  grid-template-columns: minmax(0, 29rem) minmax(0, 1fr);
  align-items: start;
  gap: 2rem;
  max-width: 80rem;
  margin-inline: auto;
  padding: .5rem 1.5rem 4rem;
}

/* The question stays in sight beside a long outline. */
@media (min-width: 56.01rem) and (min-height: 46rem) {
  .side { position: sticky; top: 0; max-height: 100dvh; margin: -.75rem -1.25rem 0; padding: .75rem 1.25rem 1.75rem; overflow-y: auto }
}

@media (max-width: 56rem) {
  .workspace { grid-template-columns: minmax(0, 1fr); gap: 1.25rem; padding-inline: .75rem }
}

.change { font: .8125rem var(--font-sans) }
.gap:disabled { opacity: 1 }
.gap:enabled:hover { border-color: var(--primary) }
.gap[aria-current] { border-style: solid; border-color: var(--gap-edge); box-shadow: 0 0 0 3px color-mix(in srgb, var(--gap-edge) 35%, transparent) }

.controls { display: flex; flex-wrap: wrap; align-items: center; justify-content: space-between; gap: .4rem; margin-bottom: .6rem }
.pages :global([role="tabpanel"]) { margin: 0; padding: 0 }

/* On paper, an open gap is room to write in. */
@media print {
  .workspace { display: block; padding: 0 }
  .side, .controls, .change { display: none }
  .gap.is-open { min-height: 5rem; align-content: start }
  .gap[aria-current] { border-style: dashed; box-shadow: none }
}
