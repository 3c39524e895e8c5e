@import "stet/look";

@palette { color: #5eead4; gray: cool }

/* Each of these colors means the same thing wherever it's used. */
:root {
  --key-color: #5eead4;
  --modifier-color: #fbbf24;
  --composing-color: #c4a2ff;
  --focus-color: #7db4ff;
  --fault-color: #ff7285;
  --ivory: #e9e6dc;
  --ebony: #0c0f15;
  --hatch: repeating-linear-gradient(135deg, currentColor 0 14%, transparent 14% 50%) 0 0 / 7px 7px;
  --mono: ui-monospace, "SF Mono", Menlo, Consolas, "DejaVu Sans Mono", monospace;
  --font-size: 14px;
  --spacing: 3.5px;
  --gutter: 7.5rem;
}

@media (max-width: 40rem) {
  :root { --gutter: 5.25rem }
}
