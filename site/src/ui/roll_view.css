.roll {
  display: flex;
  flex: 1 0 auto;
  flex-direction: column;
  padding-left: var(--gutter);
  overflow: clip;
  isolation: isolate;
  border: 1px solid var(--border);
  border-radius: var(--radius);
  background: var(--ebony);
}

.tracks { position: relative; display: flex; flex: 1; flex-direction: column; user-select: none }
.surface { display: flex; flex: 1; flex-direction: column; cursor: crosshair; touch-action: pan-y }
.ruler { flex: none; height: 24px; border-bottom: 1px solid var(--border); background: #ffffff0a }

.tick {
  position: absolute;
  inset-block: 0;
  padding: 5px;
  border-left: 1px solid #ffffff14;
  color: var(--muted-foreground);
  font: 11px var(--mono);
  pointer-events: none;
}

.cursor { position: absolute; inset-block: 0; width: 1.5px; margin-left: -1px; background: white; pointer-events: none }

.cursor::before {
  content: "";
  position: absolute;
  left: -5.25px;
  border: 6px solid transparent;
  border-top: 7px solid white;
}
