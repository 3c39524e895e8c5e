// Two runs side by side. The one that leads is the open recording, and the other follows it.
import ../compare/comparison { Comparison, Side, following }
import ../compare/differences { Difference, differences_in }
import ../recording { Recording }
import ../replay/player { Player }
import ../roll/viewport { Viewport }
import ./cursor
import ./excerpts

var comparison: Frozen<Comparison>? = none

// A comparison is out of sight while one of its excerpts is replayed.
pub live on_screen = if excerpts.is_replaying { none } else { @comparison }

pub var times_begun = 0

pub fn begin(take opened: Recording) {
  lead(:a)
  second = Frozen.of(opened)
  excerpts.forget_whole_log()
  @comparison = Frozen.of(Comparison(cursor.recording, second))
  @times_begun += 1
  @leader = :a
  @follower_log = Player(second.events)
  set_cmd_is_ctrl(false)
}

pub fn close(side: Side) {
  lead(side.other())
  end()
  if not cursor.viewport.can_zoom_out() { cursor.show_all() }
}

pub fn end() {
  @comparison = none
  @follower_log = Player(Frozen.of([]))
}

pub var leader = Side.a

// The follower's events, ready to jump about in. This one's own position means nothing.
var follower_log = Player(Frozen.of([]))

// The follower's cursor and view are worked out from the leader's, so they can't fall behind.
live reached = @on_screen?.last_reached(@leader, cursor.player.position)
live follower_cursor = following(@follower_log, @leader.other(), @reached)

live follower_viewport = {
  own_time = if @reached is some(pair) { cursor.player.events[@leader.of(pair)].time } else { 0 }
  cursor.viewport.alongside(own_time, @follower_cursor.time, recording_of(@leader.other()).roll.end)
}

// Each cursor is in its own run's log.
tested claim if @on_screen is some(both) {
  cursor.player.events == both.run(@leader).recording.events
    and @follower_log.events == both.run(@leader.other()).recording.events
}

// The new leader stays just as it's shown, so that a click on its roll lands where it was aimed.
pub fn lead(side: Side) {
  if @on_screen is none or side == @leader { return }
  (next_player, next_viewport) = (copy @follower_cursor, copy @follower_viewport)
  @follower_log = cursor.player
  cursor.take_over(recording_of(side), next_player, next_viewport)
  @leader = side
}

// A log that's open alone is drawn as the leader.
pub fn recording_of(side: Side) -> Frozen<Recording> {
  if @on_screen is some(both) { both.run(side).recording } else { cursor.recording }
}

pub fn player_of(side: Side) -> Player {
  if side == @leader { cursor.player } else { @follower_cursor }
}

pub fn viewport_of(side: Side) -> Viewport {
  if side == @leader { cursor.viewport } else { @follower_viewport }
}

pub fn chosen_in(side: Side) -> Size? {
  if side == @leader { cursor.chosen } else { none }
}

pub var is_cmd_ctrl = false
pub var chosen_difference: Size? = none

pub live differences: List<Difference> = if @comparison is some(both) {
  differences_in(both, @is_cmd_ctrl)
} else {
  []
}

pub fn set_cmd_is_ctrl(is_on: Bool) {
  @is_cmd_ctrl = is_on
  @chosen_difference = none
}

pub fn choose_difference(index: Size) {
  difference = copy @differences[index]
  side = difference.first_side()
  first = difference.events_in(side)[0]
  @chosen_difference = index
  lead(side)
  cursor.jump_to(first + 1)

  // Its excerpt is then ready in the list of findings.
  :finding(title) = difference.kind else return
  line = cursor.recording.events[first].line
  same =
    cursor.recording.findings.find_where(found => found.line == line and found.title() == title)
  cursor.choose(same else panic("a difference's finding is one of its run's"))
}
