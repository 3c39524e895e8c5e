// The whole recording in one strip, with a frame round the part that's in view.
import ../compare/comparison { Side }
import ../roll/picture { activity, columns_of, extent_of }
import ../roll/viewport { Viewport }
import ../session/comparing
import ../session/cursor
import ./lane_view { Lines }
import ./scrubber { Scrubber }

const slices = 160

pub view Overview(side: Side) {
  live recording = comparing.recording_of(side)
  live viewport = comparing.viewport_of(side)
  live whole = Viewport.showing_all(@recording.roll.end)
  live heights = activity(@recording.events, @recording.roll.end, slices)
  live frame = extent_of(@viewport.time_at(0.0), @viewport.time_at(1.0), @whole)

  <Scrubber
    class="overview"
    on.scrub={
      comparing.lead(side)
      cursor.center_on(@whole.time_at(value))
    }
  >
    <span class="caption">"Whole log"</span>
    for index, height in @heights key index { <i style.height="{height * 80.0}%"></i> }
    <Lines
      class="faults"
      at={columns_of(@recording.findings.map(found => Int(found.time)), @whole)}
    />
    <div class="frame" style.left="{@frame.left}%" style.width="{@frame.width}%"></div>
    <div
      class="needle"
      style.left="{@whole.place_of(comparing.player_of(side).time) * 100.0}%"
    ></div>
  </Scrubber>
}
