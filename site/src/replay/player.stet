// A cursor over a log. A step applies one event, and a jump starts from a saved state.
import ../log/event { Event, is_by_time }
import ./state { State, after }

const checkpoint_gap = 128

// The state after the first `count` events, by definition.
pub spec fn replayed(events: [Event], count: Int) -> State {
  decreases count

  if count <= 0 or count > events.size { return State {} }
  after(replayed(events, count - 1), events[count - 1])
}

// Whether a replay gets to the end, as it does unless a count or the memory runs out.
pub spec fn replays(events: [Event]) -> Bool {
  every index in 0..events.size { after(replayed(events, index), events[index]) returns _ }
}

pub type Player {
  pub readonly events: Frozen<List<Event>>,
  checkpoints: Frozen<List<State>>,
  pub readonly position: Size,  // How many events have happened.
  pub readonly state: State,
  pub readonly time: Int,  // The cursor can rest between two events, and several can share a time.
}
  // However the cursor got here, its state is the one that a replay from the start gives.
  claim @position <= @events.size and identical(@state, replayed(@events, @position))
  claim @checkpoints.size == @events.size / checkpoint_gap + 1
  claim every index in 0..@checkpoints.size {
    identical(@checkpoints[index], replayed(@events, index * checkpoint_gap))
  }
  // No event that has happened is after the cursor's time, and none that's to come is before it.
  claim is_by_time(@events) and @time >= 0
  claim every index in 0..@events.size {
    if index < @position { @events[index].time <= @time } else { @time <= @events[index].time }
  }

pub fn Player.new(events: Frozen<List<Event>>) -> Player {
  require events.is_sorted_by(event => event.time)
  claim identical(result.events, events) and result.position == 0 and result.time == 0

  var state = State {}
  var checkpoints: List<State> = [state]
  for index in 0..events.size {
    invariant identical(state, replayed(events, index))
    invariant checkpoints.size == index / checkpoint_gap + 1

    state = after(state, events[index])
    if (index + 1) % checkpoint_gap == 0 { checkpoints.push(state) }
  }

  Player { events, checkpoints: Frozen.of(checkpoints), position: 0, state: State {}, time: 0 }
}

pub fn Player.latest_event(self) -> read Event? { @events.get(@position - 1) }

pub fn Player.is_at_end(self) -> Bool { @position == @events.size }

// A step or a jump leaves the cursor on the event that it reached.
spec fn Player.rests_on_event(self) -> Bool {
  @time == if @position == 0 { 0 } else { @events[@position - 1].time }
}

pub fn Player.step(edit self) {
  claim identical(@events, old @events) and @position == min(old @position + 1, @events.size)
  claim @rests_on_event()

  if @position == @events.size { return @jump_to(@position) }
  @state = after(replace(edit @state, State {}), @events[@position])
  @time = @events[@position].time
  @position += 1
}

pub fn Player.jump_to(edit self, wanted: Int) {
  claim identical(@events, old @events) and @position == wanted.clamp(0, @events.size)
  claim @rests_on_event()

  position = wanted.clamp(0, @events.size)
  checkpoint = position / checkpoint_gap
  var state = copy @checkpoints[checkpoint]
  for index in checkpoint * checkpoint_gap..position { state = after(state, @events[index]) }

  @state = state
  @position = position
  @time = @events.get(position - 1)?.time else 0
}

pub fn Player.move_to(edit self, wanted: Int) {
  claim identical(@events, old @events) and @time == max(wanted, 0)

  // Of the events that share this time, all have happened.
  claim every index in 0..@events.size { (index < @position) == (@events[index].time <= @time) }

  time = max(wanted, 0)
  @jump_to(@events.partition_point(event => event.time <= time))
  @time = time
}

pub proof fn stepping_and_jumping_agree(one: Player, other: Player) {
  require identical(one.events, other.events) and one.position == other.position
  claim identical(one.state, other.state)
}
