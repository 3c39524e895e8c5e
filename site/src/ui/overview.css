.overview { position: relative; display: flex; flex: none; align-items: center; height: 30px; user-select: none }
.overview > * { pointer-events: none }
.caption { position: absolute; right: 100%; padding: 0 6px; color: var(--muted-foreground); font-size: 11.5px; white-space: nowrap }
i { flex: 1; border-radius: 2px; background: #5eead470; scale: 0.7 1 }
.faults { color: var(--fault-color); filter: drop-shadow(0 0 2px currentColor) }
.frame, .needle { position: absolute; inset-block: 0 }
.frame { min-width: 4px; border: 1px solid #ffffff70; border-radius: 4px; background: #ffffff12 }
.needle { border-left: 1px solid white }
