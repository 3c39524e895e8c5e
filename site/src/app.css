.app {
  display: grid;
  grid-template: auto 1fr / minmax(0, 1fr) clamp(23rem, 29vw, 32rem);
  height: 100dvh;
}

header {
  grid-column: 1 / -1;
  display: flex;
  flex-wrap: wrap;
  align-items: center;
  justify-content: space-between;
  gap: 0.5rem 1rem;
  padding: 0.5rem 1rem;
  border-bottom: 1px solid var(--border);
  background: var(--sidebar);
}

h1 { display: flex; align-items: center; gap: 0.5rem; margin: 0; font-size: 1.05rem }
h1 :global(svg) { width: 1.4rem; height: 1.4rem; color: var(--key-color) }
.tagline { flex: 1; margin: 0 }

main {
  display: flex;
  flex-direction: column;
  gap: 0.6rem;
  padding: 0.75rem 1rem;
  overflow-y: auto;
}

@media (max-width: 78rem) {
  .tagline { display: none }
}

@media (max-width: 70rem) {
  .app { display: block; height: auto }

  /* The page scrolls here, and the controls have to stick to that. */
  .comparing { overflow: visible }
}
