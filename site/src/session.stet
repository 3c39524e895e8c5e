// The recording that's open, and where the person is in it. Of two, that's the run that leads.
import ./compare/comparison { Comparison, Side, following }
import ./compare/differences { Difference, differences_in }
import ./findings/excerpt { write_excerpt }
import ./findings/hiding { Reproduction }
import ./log/reading { read_log }
import ./recording { Recording }
import ./replay/player { Player }
import ./roll/viewport { Viewport }
import ./samples/samples { Sample }

pub table Speed | label: Str | rate: F64 {
  slow          | "¼×"       | 0.25
  real          | "1×"       | 1.0
  fast          | "4×"       | 4.0
}

pub var recording = Frozen.of(Recording("", []))
pub var player = Player(@recording.events)
pub var viewport = Viewport.showing_all(0)
pub var is_playing = false
pub var speed = Speed.real

// The roll and the findings are those of the log that the cursor is in.
tested claim @player.events == @recording.events

// The finding whose excerpt is showing.
pub var chosen: Size? = none
pub live neighbors = @recording.findings_around(@player.position, @chosen)

pub var is_typing_hidden = false

// While an excerpt is open, this is the recording and the finding that it came from, and the
// excerpt with nothing hidden.
pub data Excerpted { recording: Frozen<Recording>, index: Size, logged: Reproduction }
pub var excerpted: Excerpted? = none

// The comparison is kept while an excerpt is open, and isn't shown.
var kept: Frozen<Comparison>? = none
pub live compared = if @excerpted is none { @kept } else { none }
pub var comparisons_begun = 0
pub var leader = Side.a
pub var is_cmd_ctrl = false

pub live differences: List<Difference> = if @kept is some(both) {
  differences_in(both, @is_cmd_ctrl)
} else {
  []
}

pub var chosen_difference: Size? = none

// The other run's cursor and view are worked out from the leader's, so they can't fall behind.
var idle_player = Player(@recording.events)
live reached = @compared?.last_reached(@leader, @player.position)
live other_player = following(@idle_player, @leader.other(), @reached)

live other_viewport = {
  own_time = if @reached is some(pair) { @player.events[@leader.of(pair)].time } else { 0 }
  @viewport.alongside(own_time, @other_player.time, recording_of(@leader.other()).roll.end)
}

// Each cursor is in its own run's log.
tested claim if @compared is some(both) {
  @player.events == both.run(@leader).recording.events
    and @idle_player.events == both.run(@leader.other()).recording.events
}

pub fn recording_of(side: Side) -> Frozen<Recording> {
  if @compared is some(both) { both.run(side).recording } else { @recording }
}

pub fn player_of(side: Side) -> Player {
  if side == @leader { @player } else { @other_player }
}

pub fn viewport_of(side: Side) -> Viewport {
  if side == @leader { @viewport } else { @other_viewport }
}

pub fn chosen_in(side: Side) -> Size? {
  if side == @leader { @chosen } else { none }
}

task open_first_sample { open_sample(:windows) }

pub fn open_sample(sample: Sample) { open(Recording(sample.title, sample.events())) }

pub fn open(take opened: Recording) {
  @excerpted = none
  end_comparison()
  show(Frozen.of(opened), 0)
}

pub fn open_two_systems() {
  open_sample(:note_on_macos)
  compare_with_sample(:note_on_linux)
}

pub fn compare_with_sample(sample: Sample) {
  compare_with(Recording(sample.title, sample.events()))
}

pub fn compare_with(take opened: Recording) {
  lead(:a)
  second = Frozen.of(opened)
  @excerpted = none
  @kept = Frozen.of(Comparison(@recording, second))
  @comparisons_begun += 1
  @leader = :a
  @idle_player = Player(second.events)
  set_cmd_is_ctrl(false)
}

pub fn set_cmd_is_ctrl(is_on: Bool) {
  @is_cmd_ctrl = is_on
  @chosen_difference = none
}

pub fn choose_difference(index: Size) {
  difference = copy @differences[index]
  side = difference.first_side()
  first = difference.events_in(side)[0]
  @chosen_difference = index
  lead(side)
  jump_to(first + 1)

  // Its excerpt is then ready in the list of findings.
  :finding(title) = difference.kind else return
  line = @recording.events[first].line
  same = @recording.findings.find_where(found => found.line == line and found.title() == title)
  choose(same else panic("a difference's finding is one of its run's"))
}

// The new leader stays just as it's shown, so that a click on its roll lands where it was aimed.
pub fn lead(side: Side) {
  if @compared is none or side == @leader { return }
  (next_player, next_viewport) = (copy @other_player, copy @other_viewport)
  @idle_player = @player
  @recording = recording_of(side)
  @player = next_player
  @viewport = next_viewport
  @leader = side
  @chosen = none
  pause()
}

pub fn close(side: Side) {
  lead(side.other())
  end_comparison()
  if not @viewport.can_zoom_out() { show_all() }
}

fn end_comparison() {
  @kept = none
  @idle_player = Player(Frozen.of([]))
}

// An open excerpt follows the switch. Its times don't change, so the cursor and the view can stay.
pub fn set_typing_hidden(is_on: Bool) {
  @is_typing_hidden = is_on
  whole = copy @excerpted else return
  (position, time, in_view) = (@player.position, @player.time, copy @viewport)
  show_excerpt(whole.index, whole.logged)
  @player.jump_to(position)
  if @player.time != time { @player.move_to(time) }
  @viewport = in_view
}

// Whatever shows, copies or replays an excerpt takes it from here.
pub fn as_shown(logged: Reproduction) -> Reproduction {
  if @is_typing_hidden { logged.hidden() } else { logged }
}

pub fn open_excerpt(index: Size, logged: Reproduction) {
  @excerpted = Excerpted { recording: @recording, index, logged }
  show_excerpt(index, logged)
}

// The excerpt is read back from its text, so this shows just what pasting it would.
fn show_excerpt(index: Size, logged: Reproduction) {
  shown = as_shown(logged)
  excerpt =
    Recording("Excerpt for finding {index + 1}", read_log(write_excerpt(shown.events)).events)
  same = excerpt.findings.find_last_where(found => found.fault == shown.finding.fault)
  show(Frozen.of(excerpt), same else 0)
}

pub fn leave_excerpt() {
  whole = @excerpted.take() else return
  show(whole.recording, whole.index)
}

fn show(shown: Frozen<Recording>, index: Size) {
  @recording = shown
  @player = Player(shown.events)
  @chosen = none
  jump_to(0)
  @viewport = Viewport.near(shown.findings.get(index)?.time else 0, shown.roll.end)
  choose(index)
}

pub fn choose(index: Size) {
  finding = copy @recording.findings.get(index) else return
  @chosen = index
  jump_to(finding.position_in(@recording.events))
  @viewport.bring_into_view(finding.since, finding.time)
}

pub fn step() {
  @player.step()
  show_cursor()
}

pub fn jump_to(position: Int) {
  @player.jump_to(position)
  show_cursor()
}

fn show_cursor() {
  @is_playing = false
  @viewport.bring_into_view(@player.time, @player.time)
}

pub fn move_to(wanted: Int) { @player.move_to(min(wanted, @recording.roll.end)) }

// Playing would pull the view straight back to the cursor.
pub fn pan(share: F64) {
  if share != 0.0 { pause() }
  @viewport.pan(share)
}

pub fn zoom_at(place: F64, scale: F64) { @viewport.zoom(scale, place) }

// Zooms around the cursor, if it's in view.
pub fn zoom(scale: F64) {
  zoom_at(if @viewport.shows(@player.time) { @viewport.place_of(@player.time) } else { 0.5 }, scale)
}

pub fn show_all() { @viewport = Viewport.showing_all(@recording.roll.end) }

pub fn center_on(moment: Int) {
  move_to(moment)
  @viewport.center_on(moment)
}

pub fn play_or_pause() {
  if not @is_playing and @player.is_at_end() { jump_to(0) }
  @is_playing = not @is_playing
}

pub fn pause() { @is_playing = false }

pub fn set_speed(chosen: Speed) { @speed = chosen }

task play {
  run while @is_playing

  var last_frame = await Window.next_frame(), owed = 0.0
  while not @player.is_at_end() {
    now = await Window.next_frame()

    // A hidden tab gets no frames, and shouldn't skip ahead when it's shown again.
    owed += min(now - last_frame, 250.0) * @speed.rate
    last_frame = now
    move_to(min(@player.time + owed.floor().to_int_clamped(0, 1000), @recording.duration()))
    owed -= owed.floor()
    if not @viewport.shows(@player.time) { @viewport.pan(@viewport.place_of(@player.time) - 0.1) }
  }

  @is_playing = false
}
