// The stretch of time that's on the screen. A place on the screen is a share of its width, from 0
// to 1.
import ../log/times { clock }

const narrowest = 20.0
const first_width = 11_000.0
const margin = 0.02

pub type Viewport { pub readonly start: F64, pub readonly width: F64, pub readonly whole: F64 }

pub fn Viewport.showing_all(end: Int) -> Viewport {
  whole = max(F64(end), narrowest)
  Viewport { start: 0.0, width: whole, whole }
}

// Close enough to read single keystrokes.
pub fn Viewport.near(time: Int, end: Int) -> Viewport {
  var viewport = Viewport.showing_all(end)
  viewport.zoom(viewport.whole / first_width, 0.0)
  viewport.center_on(time)
  viewport
}

// A view of another roll at the same zoom, even if that's wider than the roll. It shows `time`, and
// if it can, at the place where this one has `own_time`.
pub fn Viewport.alongside(self, own_time: Int, time: Int, end: Int) -> Viewport {
  var other = Viewport { ..Viewport.showing_all(end), width: @width }
  other.start_at(F64(time) - @place_of(own_time).clamp(margin, 1.0 - margin) * @width)
  other
}

pub fn Viewport.place_of(self, time: Int) -> F64 { (F64(time) - @start) / @width }

pub fn Viewport.time_at(self, place: F64) -> Int {
  (@start + place.clamp(0.0, 1.0) * @width).round().to_int_clamped(0, Int.max_value())
}

pub fn Viewport.shows(self, time: Int) -> Bool { 0.0 <= @place_of(time) <= 1.0 }
pub fn Viewport.can_zoom_in(self) -> Bool { @width > narrowest }
pub fn Viewport.can_zoom_out(self) -> Bool { @width < @whole }
pub fn Viewport.fits_roll(self) -> Bool { @width == @whole }

// What's at `anchor` stays there, unless an end of the roll is in the way.
pub fn Viewport.zoom(edit self, scale: F64, anchor: F64) {
  anchored = @start + anchor * @width
  @width = (@width / scale).clamp(narrowest, max(@whole, @width))
  @start_at(anchored - anchor * @width)
}

pub fn Viewport.pan(edit self, share: F64) { @start_at(@start + share * @width) }

pub fn Viewport.center_on(edit self, time: Int) { @start_at(F64(time) - @width / 2.0) }

// Moves only if it has to, and widens only if the stretch wouldn't fit.
pub fn Viewport.bring_into_view(edit self, from: Int, to: Int) {
  if @shows(from) and @shows(to) { return }
  @width = max(@width, min(F64(to - from) * 1.3, @whole))
  @center_on((from + to) / 2)
}

fn Viewport.start_at(edit self, start: F64) { @start = start.clamp(0.0, max(@whole - @width, 0.0)) }

pub data Tick { key time: Int, label: Text }

const tick_gaps = [
  5, 10, 20, 50, 100, 200, 500, 1000, 2000, 5000, 10_000, 30_000, 60_000, 120_000, 300_000, 600_000,
]

const most_ticks = 8.0

// In pixels, with a little to spare over what roll_view.css gives a tick.
const character_width = 7.0
const tick_padding = 12.0

// Round times for a ruler that's `room` pixels wide.
pub fn Viewport.ticks(self, room: F64) -> List<Tick> {
  if room < 1.0 { return [] }
  gap = @tick_gap(room)
  var ticks = List<Tick>()
  for count in @time_at(0.0).ceil_div(gap)..=@time_at(1.0) / gap {
    ticks.push(Tick { time: count * gap, label: tick_label(count * gap, gap) })
  }

  ticks
}

// If the labels would touch, the gap grows by the roundest steps that leave two of them in view.
fn Viewport.tick_gap(self, room: F64) -> Int {
  var round = tick_gaps.first_where(it => @width / F64(it) <= most_ticks) else 1_800_000
  while @width / F64(round) > most_ticks { round *= 2 }

  var gap = round
  for parts in [1, 2, 10] {
    gap = round
    while room * F64(gap) / @width < @widest_label(gap) { gap += round.ceil_div(parts) }
    if 2.0 * room * F64(gap) / @width + @widest_label(gap) <= room { break }
  }

  gap
}

fn Viewport.widest_label(self, gap: Int) -> F64 {
  F64(tick_label(@time_at(1.0), gap).size) * character_width + tick_padding
}

fn tick_label(time: Int, gap: Int) -> Text {
  label = clock(time)
  if gap % 1000 == 0 { label.cut('.').0 } else { label }
}
