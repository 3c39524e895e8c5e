.legend {
  display: grid;
  grid-template-columns: 1fr 1fr;
  gap: 0.3rem 0.5rem;
  margin: 0;
  padding: 0.75rem;
  border-top: 1px solid var(--border);
  color: var(--muted-foreground);
  font-size: 12px;
}

li { display: flex; align-items: center; gap: 0.5rem; margin: 0 }
i { flex: none; width: 26px; height: 12px; border-radius: 3px; color: var(--key-color) }
.swatch-held { background: currentColor }
.swatch-modifier { background: var(--modifier-color) }
.swatch-unknown { background: var(--hatch) }
.swatch-composing { background: var(--composing-color) }
.swatch-fault { border: 1.5px solid var(--fault-color) }

.swatch-repeating {
  background: repeating-linear-gradient(90deg, transparent 0 3px, var(--ebony) 3px 4.5px) bottom / 100% 60% no-repeat currentColor;
}
