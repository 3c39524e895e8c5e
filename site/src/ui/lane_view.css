.lane { position: relative; flex: none; height: 21px; border-bottom: 1px solid #ffffff10 }
.lane-focus { color: var(--focus-color) }
.lane-composition { color: var(--composing-color) }
.lane-shortcuts, .lane-text { color: var(--ivory) }
.lane-modifier { color: var(--modifier-color); background: #fbbf240a }

.name {
  position: absolute;
  inset: 0 100% 0 auto;
  display: flex;
  align-items: center;
  justify-content: end;
  width: var(--gutter);
  padding: 0 6px;
  overflow: hidden;
  font-size: 11.5px;
  white-space: nowrap;
  pointer-events: none;
}

.bar {
  position: absolute;
  inset-block: 2px;
  display: flex;
  align-items: center;
  min-width: 3px;
  overflow: hidden;
  border-radius: 3px;
  background: currentColor;
  container-type: inline-size;
  font: 600 11px / 16px var(--font-sans);
  white-space: pre;
}

.bar span { padding: 0 5px; color: var(--ebony) }
.bar.unknown { background: var(--hatch); opacity: 0.8 }
:is(.lane-modifier, .lane-composition) .unknown span { margin: auto; background: var(--ebony); color: inherit }

.lane-focus .bar { background: #7db4ff30; box-shadow: inset 2px 0 currentColor }
.lane-focus .bar span { padding-left: 7px; color: inherit }

/* A shortcut or a piece of text happens in an instant. Its bar is only the room for its label. */
:is(.lane-shortcuts, .lane-text) .bar { background: none; border-radius: 0; pointer-events: none }
:is(.lane-shortcuts, .lane-text) .bar span { pointer-events: auto }
.lane-shortcuts .bar span { border-radius: 0 8px 8px 0; background: var(--ivory) }
.lane-text .bar span { padding: 0; color: inherit; font: 12px / 16px var(--mono) }

@container (width < 6px) {
  .lane-text .bar span { color: transparent; box-shadow: inset 1px 0 #e9e6dc90 }
}

@container (width < 42px) {
  .lane-focus .bar span { display: none }
  .lane-shortcuts .bar span { background: none; color: transparent; box-shadow: inset 2px 0 var(--ivory) }
}

@container (width < 60px) {
  .lane-modifier .bar span, .lane-composition .unknown span { display: none }
}

/* Ordinary keys take turns as a piano's white and black keys, so thin lanes have legible names. */
.lane-white_key, .lane-black_key {
  flex: 1 0 8px;
  height: 8px;
  max-height: 28px;
  border: 0;
  color: var(--key-color);
}

@media (max-width: 70rem) {
  .lane-white_key, .lane-black_key { min-height: 11px }
}

.lane-white_key { background: #ffffff07 }
:is(.lane-white_key, .lane-black_key) .name { font-size: 9.5px; font-weight: 600; line-height: 1 }
:is(.lane-white_key, .lane-black_key) .bar { inset-block: 8%; overflow: visible; border-radius: 2px }

:is(.lane-white_key, .lane-black_key) .bar span {
  position: absolute;
  left: 100%;
  padding: 0 3px;
  color: #a9c4c4;
  font: 9px / 1 var(--font-sans);
  pointer-events: none;
}

@container (width < 5px) {
  :is(.lane-white_key, .lane-black_key) .bar span { display: none }
}

.lane-white_key .name {
  inset-block: -50%;
  border-bottom: 1px solid #8b897f;
  border-radius: 0 3px 3px 0;
  background: var(--ivory);
  color: var(--ebony);
}

:not(.lane-black_key) + .lane-white_key .name { top: 0 }
.lane-white_key:not(:has(+ .lane-black_key)) .name { bottom: 0 }

.lane-black_key .name {
  z-index: 1;
  inset: -1.5px auto -1.5px calc(-1 * var(--gutter));
  width: calc(var(--gutter) * 0.52);
  padding: 0 4px;
  justify-content: safe end;
  border-radius: 0 3px 3px 0;
  background: #171b24;
  color: var(--ivory);
}

.lane .name.pressed { background: var(--key-color); color: var(--ebony) }
.lane-modifier .name.pressed { background: var(--modifier-color) }

svg { position: absolute; inset: 0; width: 100%; height: 100%; pointer-events: none }
path { stroke: currentColor; stroke-width: 1.5px; vector-effect: non-scaling-stroke }
.slivers { top: 22%; height: 56%; opacity: 0.6 }
.repeats { top: 40%; height: 60%; color: var(--ebony) }
