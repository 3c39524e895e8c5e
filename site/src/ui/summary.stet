// A recording's name, totals and notices.
import browser
import icons { Icon }
import ../compare/comparison { Side }
import ../log/plain { write_log }
import ../log/times { length }
import ../session/comparing
import ../session/excerpts

pub view Summary(side: Side) {
  recording = comparing.recording_of(side)
  keyboard = recording.roll.last_state.keyboard
  is_compared = comparing.on_screen is not none
  name = if is_compared { "run {side.label}" } else { "this log" }

  <div class="summary">
    if excerpts.is_replaying {
      <button class="small" on.click={excerpts.back_to_whole_log()}>
        <Icon name={icons.arrow_left}/>"Back to the whole log"
      </button>
    }
    if is_compared { <RunBadge side={side}/> }
    <h2>{recording.title}</h2>
    <ul class="totals">
      <li>{length(recording.duration())}</li>
      <li>{recording.events.size.with_noun("event", "events")}</li>
      <li>{keyboard.presses.with_noun("press", "presses")}</li>
      <li>{keyboard.repeats.with_noun("repeat", "repeats")}</li>
    </ul>
    for caveat in recording.caveats { <span class="badge warning">{caveat}</span> }
    <div class="actions end">
      <button
        class="ghost icon small"
        aria-label="Download {name}"
        data-tip="Download {name}"
        on.click={download(side)}
      >
        <Icon name={icons.download}/>
      </button>
      if is_compared {
        <button
          class="ghost icon small"
          aria-label="Close {name}"
          data-tip="Close {name}"
          on.click={comparing.close(side)}
        >
          <Icon name={icons.x}/>
        </button>
      }
    </div>
  </div>
}

view RunBadge(side: Side) {
  <span class="run-badge" class.leading={side == comparing.leader}>{side.label}</span>
}

fn download(side: Side) {
  Files.download(
    File([write_log(comparing.recording_of(side).events) + "\n"], "keyboard-events.log")
  )
}
