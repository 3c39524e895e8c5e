.summary { display: flex; flex-wrap: wrap; align-items: center; gap: 0.25rem 1rem }
h2 { margin: 0; font-size: 1.15rem; overflow-wrap: anywhere }
.actions { display: flex; gap: 0.25rem }
.badge { max-width: 100%; white-space: normal; overflow-wrap: anywhere }

.totals {
  display: flex;
  flex-wrap: wrap;
  margin: 0;
  padding: 0;
  list-style: none;
  color: var(--muted-foreground);
}

.totals li { margin: 0 }
.totals li + li::before { content: "·"; margin: 0 0.5em }

.run-badge {
  flex: none;
  width: 1.4rem;
  border: 1px solid var(--border);
  border-radius: 4px;
  color: var(--muted-foreground);
  font: 700 12px / 1.3rem var(--font-sans);
  text-align: center;
}

.leading { border-color: white; background: white; color: var(--ebony) }
