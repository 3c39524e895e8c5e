// The piano roll itself.
import extra/gestures
import ../session
import ./finding_marks { Outlines, Pins }
import ./lane_view { LaneView, Role }
import ./overview { Overview }
import ./scrubber { Scrubber }

pub view RollView() {
  <div class="roll">
    <Overview/>
    <div class="tracks" role="group" aria-label="Piano roll">
      <Ruler/>
      <Surface><Lanes/></Surface>
      <Pins/>
      <Cursor/>
    </div>
  </div>
}

// A click places the cursor, a drag pans, and a pinch zooms.
view Surface(children: view()) {
  var pointers = gestures.Pointers.new()

  <div
    class="surface"
    on.pointerdown={@pointers.press(event)}
    on.pointermove={if @pointers.move(event) is some(motion) { follow(motion, event.width) }}
    on.pointerup={
      if @pointers.lift(event) {
        session.move_to(session.viewport.time_at(event.x / event.width))
      }
    }
    on.pointercancel={@pointers.cancel(event)}
    on.wheel={turn_wheel(event)}
  >
    children()
  </div>
}

fn follow(motion: gestures.Motion, width: F64) {
  session.pan(-motion.dx / width)
  session.zoom_at(motion.x / width, motion.scale)
}

// A plain turn of the wheel is left to scroll the page.
fn turn_wheel(event: PointerEvent) {
  motion = gestures.wheel(event)
  if motion.scale == 1.0 and motion.dx.abs() <= motion.dy.abs() { return }
  event.prevent_default()
  follow(motion, event.width)
}

view Ruler() {
  <Scrubber class="ruler" on.scrub={session.move_to(session.viewport.time_at(value))}>
    for tick in session.viewport.ticks() {
      <span class="tick" style.left="{session.viewport.place_of(tick.time) * 100.0}%">
        {tick.label}
      </span>
    }
  </Scrubber>
}

view Cursor() {
  if not session.viewport.shows(session.player.time) { return }
  <div class="cursor" style.left="{session.viewport.place_of(session.player.time) * 100.0}%"></div>
}

view Lanes() {
  roll = session.recording.roll
  modifier_count = roll.keys.count((_, lane) => lane.modifier is not none)

  <LaneView lane={roll.focus} role={:focus}/>
  <LaneView lane={roll.text} role={:text}/>
  <LaneView lane={roll.composition} role={:composition}><Outlines place={:composition}/></LaneView>
  <LaneView lane={roll.shortcuts} role={:shortcuts}><Outlines place={:shortcuts}/></LaneView>
  for index, name in roll.key_names() key name {
    lane = roll.keys.get(name) else continue
    <LaneView lane={lane} role={key_role(index - modifier_count)}>
      <Outlines place={:of_key(name)}/>
    </LaneView>
  }
}

// Ordinary keys count from 0, and the modifiers come before them.
fn key_role(index: Int) -> Role {
  if index < 0 { :modifier } else if index % 2 == 0 { :white_key } else { :black_key }
}
