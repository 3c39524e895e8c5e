/* Its height is fixed, so that the roll holds still while the cursor moves. */
.state { display: flex; flex: none; flex-wrap: wrap; gap: 0.75rem 1rem }
.state * { scrollbar-width: thin }
.state > * { height: 8rem }

.keyboard { display: grid; flex: 1 1 17rem; max-width: 24rem; grid-template: repeat(5, 1fr) / repeat(60, minmax(0, 1fr)) }

.cap {
  display: grid;
  place-content: center;
  margin: 1px;
  border-radius: 4px;
  background: var(--muted);
  box-shadow: inset 0 -2px #0005;
  color: var(--muted-foreground);
  font-size: 10px;
}

.cap, .held { --lit: var(--key-color) }
.modifier { --lit: var(--modifier-color) }
.is-down { background: var(--lit); box-shadow: 0 0 10px var(--lit); color: var(--ebony); font-weight: 700 }
.is-unknown { background: var(--hatch); box-shadow: inset 0 0 0 1px; color: var(--lit); -webkit-text-fill-color: white; text-shadow: 0 0 3px black }

.facts {
  display: grid;
  flex: 1 1 13rem;
  grid-template-columns: auto minmax(0, 1fr);
  align-content: space-between;
  gap: 0 0.6rem;
  margin: 0;
  overflow-y: auto;
  font-size: 13px;
}

dt { color: var(--muted-foreground); font-weight: 400 }
dt, dd { margin: 0 }
.held { color: var(--lit); font-weight: 600; white-space: nowrap }
.held small { font-weight: 400 }
.focused { color: var(--focus-color) }
.composing { color: var(--composing-color); font-weight: 700 }
.composing small { font-weight: 400 }
u.composing { background: #c4a2ff30 }

/* The padding keeps the hatching in sight when the draft is empty. */
u.is-unknown { padding: 0 0.5em; border-radius: 3px; background: var(--hatch); color: #c4a2ff90; text-decoration: none }

.documents { display: flex; flex: 3 1 11rem; gap: 0.5rem; min-width: 0; overflow-x: auto }

.window {
  display: flex;
  flex: 1 0 4.5rem;
  flex-direction: column;
  margin: 0;
  overflow: hidden;
  border: 1px solid var(--border);
  border-radius: var(--radius);
  background: var(--ebony);
  color: var(--muted-foreground);
}

.nothing { align-items: center; justify-content: center }
.active { flex-grow: 4; border-color: #7db4ff70; color: var(--foreground) }
h3 { margin: 0; padding: 2px 8px; background: var(--muted); font-size: 11px; line-height: 1.6; white-space: nowrap }
.active h3 { background: #7db4ff30; color: var(--focus-color) }

/* A reversed column starts out scrolled to its end, which is where the typing is. */
.page { display: flex; flex: 1; flex-direction: column-reverse; padding: 6px 8px; overflow-y: auto }
.page p { margin: 0 0 auto; font: 13px / 1.45 var(--mono); white-space: pre-wrap; overflow-wrap: anywhere }
.active .page p::after { content: ""; border-left: 1.5px solid }
