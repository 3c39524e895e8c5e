.paste { width: min(66rem, 100vw - 1.5rem); max-width: none }
.halves { display: grid; grid-template-columns: repeat(auto-fit, minmax(min(22rem, 100%), 1fr)); gap: 1.25rem }
.entry { min-width: 0; --code-min-height: 21rem; --code-max-height: 21rem }
.entry :global(textarea)::selection { color: var(--foreground) }
.verdict p { margin: 0.3rem 0 0; overflow-wrap: anywhere }
footer { display: flex; flex-flow: row wrap; gap: 0.5rem }
