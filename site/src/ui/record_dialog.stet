// Records the person's own keyboard, as this browser reports it.
import browser
import widgets/dialog
import ../log/browser_keys { BrowserKey, KeyNamer }
import ../log/capture { Capture }
import ../log/event { Mark, Time }
import ../log/keys { Modifier }
import ../log/plain { write_change, write_log }
import ../log/reading { read_log }
import ../log/times { rounded }
import ../recording { Recording }
import ../session/opening

// A recording can't be made again, and a stray key can press Cancel, so each is kept as a log.
var earlier: List<Text> = []

pub view RecordDialog(on.close) {
  var capture = Capture()
  var namer = KeyNamer()
  live is_blank = @capture.events.all(event => event.change is :focus(_) | :blur(_))

  fn add_key(key: BrowserKey) {
    time = now()
    @capture.add(time, @namer.change_for(key, time))
  }

  // The markup's own key handlers don't hear the keys that an input method takes.
  fn listen(field: HTMLTextAreaElement) {
    field.on_keydown(event => {
      if would_interrupt(event) { event.prevent_default() }
      add_key(key_of(event))
    })

    field.on_keyup(event => add_key(key_of(event)))
    field.on_focus(_ => @capture.add(now(), :focus("Recorder")))
    field.on_blur(_ => @capture.add(now(), :blur("Recorder")))
    field.on_input(_ => @capture.catch_up(now(), field.value))
    field.on_compositionstart(_ => @capture.add(now(), :compose_start))
    field.on_compositionupdate(event => @capture.add(now(), :compose_update(event.data)))
    field.on_compositionend(event => {
      @capture.add(now(), :compose_end(event.data))
      @capture.catch_up(now(), field.value)
    })

    @capture.add(now(), :focus("Recorder"))
  }

  fn close() {
    if not @is_blank { @earlier.push(write_log(@capture.events)) }
    on.close()
  }

  fn draw(log: Str) {
    opening.open(Recording("Your keyboard", read_log(log).events))
    close()
  }

  <dialog.AlertDialog aria-label="Record your keyboard" on.close={close()}>
    <h2>"Record your keyboard"</h2>
    <p class="muted">
      "Type something. Hold a key until it repeats, switch windows with Shift held, or press Ctrl+S halfway through an accent."
    </p>
    <textarea
      aria-label="Type here"
      style.min-height="8rem"
      style.width="100%"
      spellcheck="false"
      autofocus
      on.mount={listen(element)}
    ></textarea>
    <p class="muted">
      if @capture.events.last() is some(latest) {
        "Event {@capture.events.size}: " <code>{write_change(latest.change)}</code>
      }
    </p>
    if not @earlier.is_empty() {
      <div class="row earlier">
        <span class="muted">"Open again"</span>
        for index, log in @earlier key index {
          <button class="small" on.click={draw(log)}>"Recording {index + 1}"</button>
        }
      </div>
    }
    <footer>
      <button on.click={close()}>"Cancel"</button>
      <button class="primary" disabled={@is_blank} on.click={draw(write_log(@capture.events))}>
        "Draw it"
      </button>
    </footer>
  </dialog.AlertDialog>
}

fn now() -> Time {
  rounded(window.performance.now()) else panic("the page's clock starts at zero")
}

// Escape would close the dialog, and Ctrl+S would offer to save the page.
fn would_interrupt(event: KeyboardEvent) -> Bool {
  event.key == "Escape" or (event.key == "s" and (event.ctrl_key or event.meta_key))
}

fn key_of(event: KeyboardEvent) -> BrowserKey {
  is_down = event.type == "keydown"
  mark: Mark = if not is_down { :unmarked } else if event.repeat { :repeat } else { :fresh }
  flags = Modifier.all.filter(modifier => match modifier {
    :ctrl => event.ctrl_key
    :alt => event.alt_key
    :shift => event.shift_key
    :meta => event.meta_key
  })

  BrowserKey { is_down, code: event.code, meaning: event.key, mark, flags }
}
