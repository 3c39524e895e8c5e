// The piano roll itself.
import ../session
import ./lane_view { LaneView, Role }

pub view RollView() {
  <div class="roll">
    <div class="tracks" role="group" aria-label="Piano roll">
      <Ruler/>
      <Lanes/>
      <Cursor/>
    </div>
  </div>
}

view Ruler() {
  <div class="ruler">
    for tick in session.viewport.ticks() {
      <span class="tick" style.left="{session.viewport.place_of(tick.time) * 100.0}%">
        {tick.label}
      </span>
    }
  </div>
}

view Cursor() {
  if not session.viewport.shows(session.time) { return }
  <div class="cursor" style.left="{session.viewport.place_of(session.time) * 100.0}%"></div>
}

view Lanes() {
  roll = session.recording.roll
  modifier_count = roll.keys.count((_, lane) => lane.modifier is not none)

  <LaneView lane={roll.focus} role={:focus}/>
  <LaneView lane={roll.text} role={:text}/>
  <LaneView lane={roll.composition} role={:composition}/>
  <LaneView lane={roll.shortcuts} role={:shortcuts}/>
  for index, name in roll.key_names() key name {
    lane = roll.keys.get(name) else continue
    <LaneView lane={lane} role={key_role(index - modifier_count)}/>
  }
}

// Ordinary keys count from 0, and the modifiers come before them.
fn key_role(index: Int) -> Role {
  if index < 0 { :modifier } else if index % 2 == 0 { :white_key } else { :black_key }
}
