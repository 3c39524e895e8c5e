.outcome { display: flex; flex-wrap: wrap; align-items: center; justify-content: space-between; gap: 0.25rem 1rem }
.outcome p { margin: 0; font-weight: 600 }
.outcome label { margin: 0 }

.controls {
  position: sticky;
  z-index: 2;
  top: -0.75rem;
  margin: -0.4rem -1rem;
  padding: 0.4rem 1rem;
  background: var(--background);
}

/* The two rolls are kept close, so the states go below both, or beside each where there's room. */
.run { display: contents }
.at-cursor { order: 1 }

.leads :global(.roll) { border-color: #ffffff70 }
.whereabouts { margin: 0 0 0.3rem; color: var(--muted-foreground); font-size: 13px }
.leads .whereabouts { color: var(--foreground) }

@media (max-width: 70rem) {
  .controls { top: 0 }
}

@media (min-width: 78rem) {
  .run { display: grid; flex: 1 0 auto; grid-template: auto 1fr / minmax(0, 1fr) 17rem; gap: 0.4rem 0.75rem }
  .run > :global(.summary) { grid-column: 1 / -1 }
  .at-cursor :global(.state) { gap: 0.4rem }
  .at-cursor :global(.state > *) { height: 6.5rem }
}
