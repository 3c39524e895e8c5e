// The piano roll itself.
import browser
import extra/gestures
import ../compare/comparison { Side }
import ../session/comparing
import ../session/cursor
import ./finding_marks { Outlines, Pins, outlined_in, pinned_in }
import ./lane_view { LaneView, Role }
import ./overview { Overview }
import ./scrubber { Scrubber }

pub view RollView(side: Side) {
  live pinned = pinned_in(side)
  live outlined = outlined_in(side, @pinned)

  <div class="roll">
    <Overview side={side}/>
    <div class="tracks" role="group" aria-label="Piano roll">
      <Ruler side={side}/>
      <Surface side={side}><Lanes side={side} outlined={@outlined}/></Surface>
      <Pins side={side} pinned={@pinned}/>
      <Cursor side={side}/>
    </div>
  </div>
}

// A click places the cursor, a drag pans, and a pinch zooms.
view Surface(side: Side, children: view()) {
  var pointers = gestures.Pointers.new()

  <div
    class="surface"
    on.pointerdown={@pointers.press(event)}
    on.pointermove={if @pointers.move(event) is some(motion) { follow(side, motion, event.width) }}
    on.pointerup={if @pointers.lift(event) { place_cursor(side, event.x / event.width) }}
    on.pointercancel={@pointers.cancel(event)}
    on.wheel={turn_wheel(side, event)}
  >
    children()
  </div>
}

fn place_cursor(side: Side, place: F64) {
  comparing.lead(side)
  cursor.move_to(cursor.viewport.time_at(place))
}

fn follow(side: Side, motion: gestures.Motion, width: F64) {
  comparing.lead(side)
  cursor.pan(-motion.dx / width)
  cursor.zoom_at(motion.x / width, motion.scale)
}

// A plain turn of the wheel is left to scroll the page.
fn turn_wheel(side: Side, event: PointerEvent) {
  motion = gestures.wheel(event)
  if motion.scale == 1.0 and motion.dx.abs() <= motion.dy.abs() { return }
  event.prevent_default()
  follow(side, motion, event.width)
}

view Ruler(side: Side) {
  var room = 0.0

  fn measure(ruler: HTMLElement) {
    @room = ruler.get_bounding_client_rect().width
    ResizeObserver(_ => @room = ruler.get_bounding_client_rect().width).observe(ruler)
  }

  <Scrubber class="ruler" on.mount={measure(element)} on.scrub={place_cursor(side, value)}>
    for tick in comparing.viewport_of(side).ticks(@room) {
      <span class="tick" style.left="{comparing.viewport_of(side).place_of(tick.time) * 100.0}%">
        {tick.label}
      </span>
    }
  </Scrubber>
}

view Cursor(side: Side) {
  (viewport, time) = (comparing.viewport_of(side), comparing.player_of(side).time)

  if not viewport.shows(time) { return }
  <div class="cursor" style.left="{viewport.place_of(time) * 100.0}%"></div>
}

view Lanes(side: Side, outlined: Set<Size>) {
  recording = comparing.recording_of(side)
  roll = recording.roll
  modifier_count = roll.keys.count((_, lane) => lane.modifier is not none)

  <LaneView side={side} lane={roll.focus} role={:focus}/>
  <LaneView side={side} lane={roll.text} role={:text}/>
  <LaneView side={side} lane={roll.composition} role={:composition}>
    <Outlines side={side} outlined={outlined} place={:composition}/>
  </LaneView>
  <LaneView side={side} lane={roll.shortcuts} role={:shortcuts}>
    <Outlines side={side} outlined={outlined} place={:shortcuts}/>
  </LaneView>
  for index, name in roll.key_names() key name {
    lane = roll.keys.get(name) else continue
    <LaneView side={side} lane={lane} role={key_role(index - modifier_count)}>
      <Outlines side={side} outlined={outlined} place={:of_key(name)}/>
    </LaneView>
  }
}

// Ordinary keys count from 0, and the modifiers come before them.
fn key_role(index: Int) -> Role {
  if index < 0 { :modifier } else if index % 2 == 0 { :white_key } else { :black_key }
}
