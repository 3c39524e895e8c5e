// How to read the roll, and how to move around it.
import widgets/dialog
import widgets/shortcuts
import ./commands

table Swatch | meaning: Str {
  held       | "Key held"
  modifier   | "Modifier held"
  repeating  | "Automatic repeats"
  unknown    | "Unknown: focus left"
  composing  | "Composing"
  fault      | "Inconsistency"
}

pub view Legend() {
  <ul class="legend" aria-label="Legend">
    for swatch in Swatch.all {
      <li><i class="swatch-{swatch.name}"></i>{swatch.meaning}</li>
    }
  </ul>
}

pub view HelpDialog(on.close) {
  <dialog.Dialog aria-label="Getting around" on.close={on.close()}>
    <h2>"Getting around"</h2>
    <p class="muted">
      "Click the roll to place the cursor, or drag along the ruler to scrub. Drag the roll to pan. To zoom, pinch it, or hold Ctrl and scroll."
    </p>
    <shortcuts.Sheet commands={commands.with_keys}/>
    <footer><button on.click={on.close()}>"Close"</button></footer>
  </dialog.Dialog>
}
