// Takes a log that's pasted, dropped or chosen, and says what can't be read before it's opened.
import browser
import uploads
import extra/code_view { CodeField }
import widgets/dialog
import ../log/reading { Reading, read_log }
import ../recording { Recording }
import ../session/comparing
import ../session/opening
import ./format_help { FormatHelp }

const problems_shown = 4

// A browser takes seconds to lay out a text field with many more bytes than this.
const longest_editable = 200_000

// The text outlasts the dialog, so that a log can be corrected, or opened again after a sample. A
// log to compare with has its own, so that it isn't pasted onto the end of the first.
var first_text = ""
var second_text = ""

pub view PasteDialog(on.close) {
  <LogDialog
    title="Paste a log"
    verb="Open"
    text={edit @first_text}
    on.open={opening.open(value)}
    on.close={on.close()}
  />
}

pub view CompareDialog(on.close) {
  <LogDialog
    title="Compare with another log"
    verb="Compare"
    text={edit @second_text}
    on.open={comparing.begin(value)}
    on.close={on.close()}
  />
}

view LogDialog(title: Str, verb: Str, edit text: Text, on.open: Recording, on.close) {
  var file_error = ""
  live reading = read_log(@text)

  action load(file: File) {
    restart if running

    @file_error = ""
    @text = await Files.read_text(file) else {
      @file_error = "That file isn't UTF-8 text."
      return
    }
  }

  // A kept log starts out selected, so that a paste replaces it.
  task select_kept_log {
    await next_draw()
    focused_field()?.select()
  }

  fn take_paste(event: ClipboardEvent) {
    clipboard = event.clipboard_data else return
    if clipboard.files.last() is some(file) { return load(file) }
    pasted = clipboard.get_data("text/plain")
    if pasted.is_empty() { return }

    load.stop()
    @file_error = ""
    if is_left_to_field(pasted) { return }
    event.prevent_default()
    @text = pasted
  }

  fn open() {
    on.open(Recording("Your log", @reading.events, caveats: @reading.caveats()))
    on.close()
  }

  <dialog.Dialog class="paste" aria-label={title} on.close={on.close()}>
    <h2>{title}</h2>
    // The dialog itself would miss a paste while nothing has the focus, as after a click on Clear.
    <div class="halves" on.mount={document.on_paste(pasting => take_paste(pasting), capture: true)}>
      <uploads.DropZone class="entry" on.files={for file in value { load(file) }}>
        <LogField text={edit @text}/>
        if not @file_error.is_empty() { <p class="alert danger" role="alert">{@file_error}</p> }
        <Verdict reading={@reading}/>
      </uploads.DropZone>
      <FormatHelp can_fill={@text.is_blank()} on.fill={@text = value}/>
    </div>
    <footer>
      <uploads.FileButton multiple={false} on.files={for file in value { load(file) }}>
        "Choose a file"
      </uploads.FileButton>
      <button class="ghost" disabled={@text.is_empty()} on.click={@text = ""}>"Clear"</button>
      <button class="end" on.click={on.close()}>"Cancel"</button>
      <button class="primary" disabled={@reading.events.is_empty()} on.click={open()}>
        if @reading.problems.is_empty() { {verb} } else { "{verb} without those lines" }
      </button>
    </footer>
  </dialog.Dialog>
}

fn focused_field() -> HTMLTextAreaElement? { document.active_element?.as<HTMLTextAreaElement>() }

// The field takes a paste at its caret, but is spared laying out a whole log that's too long to
// edit.
fn is_left_to_field(pasted: Str) -> Bool {
  field = focused_field() else return false
  pasted.size <= longest_editable or field.selection_end - field.selection_start < field.text_length
}

view LogField(edit text: Text) {
  if @text.size > longest_editable {
    <p class="empty">"This log is too long to edit here, but it can be opened."</p>
    <p class="muted">"Paste another to replace it."</p>
    return
  }

  <CodeField
    aria-label="Event log"
    placeholder="Paste events here, or drop a file."
    autofocus
    value={edit @text}
  />
}

view Verdict(reading: Reading) {
  problems = reading.problems

  <div class="verdict" role="status">
    <p class="muted">"{reading.events.size.with_noun("event", "events")} read."</p>
    for problem in problems[..min(problems.size, problems_shown)] key problem.line {
      <p class="danger">"Line {problem.line}: {problem.reason}"</p>
    }
    if problems.size > problems_shown {
      <p class="danger">"And {(problems.size - problems_shown).with_commas()} more."</p>
    }
  </div>
}
