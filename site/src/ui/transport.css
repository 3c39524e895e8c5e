.transport { display: flex; flex-wrap: wrap; align-items: center; gap: 0.4rem 0.6rem }
.buttons { display: flex; gap: 2px }
.to-findings :global(button) { color: var(--fault-color) }
select { width: auto }
.clock { font: 600 1.1rem var(--mono) }
.position { display: flex; align-items: center; gap: 0.4rem; color: var(--muted-foreground) }
.latest { flex: 1 1 0; min-width: 0; overflow: hidden; font: 12px var(--mono); text-overflow: ellipsis; white-space: nowrap }
input { width: 4.2rem; text-align: right }
