// Moves the cursor along in real time.
import ./cursor

pub table Speed | label: Str | rate: F64 {
  slow          | "¼×"       | 0.25
  real          | "1×"       | 1.0
  fast          | "4×"       | 4.0
}

pub var is_playing = false
pub var speed = Speed.real

pub fn play_or_pause() {
  if not @is_playing and cursor.player.is_at_end() { cursor.jump_to(0) }
  @is_playing = not @is_playing
}

pub fn pause() { @is_playing = false }

pub fn set_speed(chosen: Speed) { @speed = chosen }

task play {
  run while @is_playing

  var last_frame = await Window.next_frame(), owed = 0.0
  while not cursor.player.is_at_end() {
    now = await Window.next_frame()

    // A hidden tab gets no frames, and shouldn't skip ahead when it's shown again.
    owed += min(now - last_frame, 250.0) * @speed.rate
    last_frame = now
    wanted = cursor.player.time + owed.floor().to_int_clamped(0, 1000)
    cursor.move_to(min(wanted, cursor.recording.duration()))
    owed -= owed.floor()
    cursor.turn_page()
  }

  @is_playing = false
}
