.events { display: grid; grid-template: auto minmax(0, 1fr) / minmax(0, 1fr); gap: 0.6rem; min-height: 0; padding: 0.75rem }
.rows { font-size: 13px }
.rows :global(:is(td, th)) { height: auto; padding: 3px 6px }
.faulty { color: var(--fault-color); font-weight: 700 }
