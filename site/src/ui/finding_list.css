.hiding { flex: none; align-self: start; margin: 0.75rem 0.75rem 0 }

ol { min-height: 0; margin: 0; padding: 0.75rem; overflow-y: auto; list-style: none }

.finding { margin: 0 0 0.6rem; border: 1px solid var(--border); border-radius: var(--radius); background: var(--card) }
.chosen { border-color: #ff728590 }

.heading {
  display: grid;
  grid-template-columns: auto 1fr auto;
  align-items: center;
  gap: 0.35rem 0.5rem;
  width: 100%;
  padding: 0.7rem 0.75rem;
  text-align: start;
  white-space: normal;
}

.ordinal {
  min-width: 20px;
  padding: 0 5px;
  border-radius: 10px;
  background: var(--fault-color);
  color: var(--ebony);
  font: 700 12px / 20px var(--font-sans);
  text-align: center;
}

.when { color: var(--muted-foreground); font: 12px var(--mono) }
.explanation { grid-column: 1 / -1; color: var(--muted-foreground); overflow-wrap: anywhere }
.chosen .explanation { color: var(--foreground) }

.excerpt { display: grid; grid-template-columns: minmax(0, 1fr); gap: 0.6rem; padding: 0 0.75rem 0.75rem; font-size: 13px }

/* A line number that doesn't fit goes whole below its own event, and not beside the next one. */
.excerpt :global(.color-comment) { float: right }
.excerpt :global(:has(> .color-comment)) { display: flow-root }

.all-clear { display: grid; justify-items: center; gap: 0.5rem; padding: 3rem 2rem; text-align: center }
.all-clear :global(svg) { width: 2.5rem; height: 2.5rem; color: var(--key-color) }
