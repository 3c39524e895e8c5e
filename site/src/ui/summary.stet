// The open recording's name and totals.
import browser
import icons { Icon }
import ../log/plain { write_log }
import ../log/times { length }
import ../session

pub view Summary() {
  recording = session.recording
  keyboard = recording.roll.last_state.keyboard

  <div class="summary">
    if session.excerpted is not none {
      <button class="small" on.click={session.leave_excerpt()}>
        <Icon name={icons.arrow_left}/>"Back to the whole log"
      </button>
    }
    <h2>{recording.title}</h2>
    <ul class="totals">
      <li>{length(recording.duration())}</li>
      <li>{recording.events.size.with_noun("event", "events")}</li>
      <li>{keyboard.presses.with_noun("press", "presses")}</li>
      <li>{keyboard.repeats.with_noun("repeat", "repeats")}</li>
    </ul>
    for caveat in recording.caveats { <span class="badge warning">{caveat}</span> }
    <button
      class="ghost icon small end"
      aria-label="Download this log"
      data-tip="Download this log"
      on.click={download()}
    >
      <Icon name={icons.download}/>
    </button>
  </div>
}

fn download() {
  Files.download(File([write_log(session.recording.events) + "\n"], "keyboard-events.log"))
}
