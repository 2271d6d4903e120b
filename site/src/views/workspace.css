.workspace {
  display: grid;
  grid-template-columns: minmax(0, 29rem) minmax(0, 1fr);
  align-items: start;
  gap: 2rem;
  max-width: 80rem;
  margin-inline: auto;
  padding: .5rem 1.5rem 4rem;
}

.side { display: grid; grid-template-columns: minmax(0, 1fr); gap: 1.25rem }

@media (max-width: 56rem) {
  .workspace { grid-template-columns: minmax(0, 1fr); gap: 1.25rem; padding-inline: .75rem }
}

.change { font: .8125rem var(--font-sans) }
.gap:disabled { opacity: 1 }
.gap:enabled:hover { border-color: var(--primary) }
.gap[aria-current] { border-style: solid; border-color: var(--gap-edge); box-shadow: 0 0 0 3px color-mix(in srgb, var(--gap-edge) 35%, transparent) }
