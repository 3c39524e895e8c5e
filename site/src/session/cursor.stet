// The recording that's open, and where the person is in it. Of two, that's the run that leads.
import ../recording { Recording }
import ../replay/player { Player }
import ../roll/viewport { Viewport }
import ./playback

pub var recording = Frozen.of(Recording("", []))
pub var player = Player(@recording.events)
pub var viewport = Viewport.showing_all(0)

// The roll and the findings are those of the log that the cursor is in.
tested claim @player.events == @recording.events

// The finding whose excerpt is showing.
pub var chosen: Size? = none
pub live neighbors = @recording.findings_around(@player.position, @chosen)

// Opens a recording on one of its findings, or at its start if it has no such finding.
pub fn show(shown: Frozen<Recording>, index: Size) {
  @recording = shown
  @player = Player(shown.events)
  @chosen = none
  jump_to(0)
  @viewport = Viewport.near(shown.findings.get(index)?.time else 0, shown.roll.end)
  choose(index)
}

// Opens another version of the recording, whose times are the same, so the cursor and the view
// stay.
pub fn show_in_place(shown: Frozen<Recording>, index: Size) {
  (position, time, in_view) = (@player.position, @player.time, copy @viewport)
  show(shown, index)
  @player.jump_to(position)
  if @player.time != time { @player.move_to(time) }
  @viewport = in_view
}

// Opens a recording that already has a cursor and a view.
pub fn take_over(shown: Frozen<Recording>, take its_player: Player, its_viewport: Viewport) {
  @recording = shown
  @player = its_player
  @viewport = its_viewport
  @chosen = none
  playback.pause()
}

pub fn choose(index: Size) {
  finding = copy @recording.findings.get(index) else return
  @chosen = index
  jump_to(finding.position_in(@recording.events))
  @viewport.bring_into_view(finding.since, finding.time)
}

pub fn step() {
  @player.step()
  show_cursor()
}

pub fn jump_to(position: Int) {
  @player.jump_to(position)
  show_cursor()
}

fn show_cursor() {
  playback.pause()
  @viewport.bring_into_view(@player.time, @player.time)
}

pub fn move_to(wanted: Int) { @player.move_to(min(wanted, @recording.roll.end)) }

// Playing would pull the view straight back to the cursor.
pub fn pan(share: F64) {
  if share != 0.0 { playback.pause() }
  @viewport.pan(share)
}

pub fn zoom_at(place: F64, scale: F64) { @viewport.zoom(scale, place) }

// Zooms around the cursor, if it's in view.
pub fn zoom(scale: F64) {
  zoom_at(if @viewport.shows(@player.time) { @viewport.place_of(@player.time) } else { 0.5 }, scale)
}

pub fn show_all() { @viewport = Viewport.showing_all(@recording.roll.end) }

pub fn center_on(moment: Int) {
  move_to(moment)
  @viewport.center_on(moment)
}

// Once the cursor has left the view, this puts it a tenth of the way across.
pub fn turn_page() {
  if not @viewport.shows(@player.time) { @viewport.pan(@viewport.place_of(@player.time) - 0.1) }
}
