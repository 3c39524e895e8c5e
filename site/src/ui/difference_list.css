.tools { display: flex; flex: none; justify-content: end; padding: 0.4rem 0.75rem }
.empty { margin: 0 0.75rem }
ol { min-height: 0; margin: 0; padding: 0 0.75rem 0.75rem; overflow-y: auto; list-style: none }

.difference { margin: 0 0 0.6rem; border: 1px solid var(--border); border-radius: var(--radius); background: var(--card) }
.chosen { border-color: #ffffff70 }

.heading {
  display: grid;
  grid-template-columns: auto minmax(0, 1fr);
  align-items: start;
  gap: 0.1rem 0.5rem;
  width: 100%;
  padding: 0.6rem 0.75rem;
  text-align: start;
  white-space: normal;
  overflow-wrap: anywhere;
}

.ordinal {
  min-width: 20px;
  padding: 0 5px;
  border-radius: 4px;
  background: var(--muted);
  font: 700 12px / 20px var(--font-sans);
  text-align: center;
}

.chosen .ordinal { background: white; color: var(--ebony) }
.lines { grid-column: 2; color: var(--muted-foreground); font-size: 13px }
.whole { max-height: 14rem; margin: 0 0.75rem 0.75rem; overflow-y: auto; font-size: 13px; overflow-wrap: anywhere }
