// The whole recording in one strip, with a frame round the part that's in view.
import ../roll/picture { activity, columns_of, extent_of }
import ../roll/viewport { Viewport }
import ../session
import ./lane_view { Lines }
import ./scrubber { Scrubber }

const slices = 160

pub view Overview() {
  live whole = Viewport.showing_all(session.recording.roll.end)
  live heights = activity(session.recording.events, session.recording.roll.end, slices)
  live frame = extent_of(session.viewport.time_at(0.0), session.viewport.time_at(1.0), @whole)

  <Scrubber class="overview" on.scrub={session.center_on(@whole.time_at(value))}>
    <span class="caption">"Whole log"</span>
    for index, height in @heights key index { <i style.height="{height * 80.0}%"></i> }
    <Lines
      class="faults"
      at={columns_of(session.recording.findings.map(found => Int(found.time)), @whole)}
    />
    <div class="frame" style.left="{@frame.left}%" style.width="{@frame.width}%"></div>
    <div class="needle" style.left="{@whole.place_of(session.player.time) * 100.0}%"></div>
  </Scrubber>
}
