// The open recording's name and totals.
import ../log/times { length }
import ../session

pub view Summary() {
  recording = session.recording
  keyboard = recording.roll.last_state.keyboard

  <div class="summary">
    <h2>{recording.title}</h2>
    <ul class="totals">
      <li>{length(recording.duration())}</li>
      <li>{recording.events.size.with_noun("event", "events")}</li>
      <li>{keyboard.presses.with_noun("press", "presses")}</li>
      <li>{keyboard.repeats.with_noun("repeat", "repeats")}</li>
    </ul>
    for caveat in recording.caveats { <span class="badge warning">{caveat}</span> }
  </div>
}
