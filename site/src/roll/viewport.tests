fn edges(viewport: Viewport) -> (Int, Int) { (viewport.time_at(0.0), viewport.time_at(1.0)) }

test "zooming keeps what's under the pointer there" {
  var viewport = Viewport.showing_all(1000)
  viewport.zoom(4.0, 0.2)
  expect edges(viewport) == (150, 400)
}

test "the view can't leave the roll, or shrink to nothing" {
  var viewport = Viewport.showing_all(1000)
  viewport.zoom(1e9, 0.5)
  viewport.pan(1e9)
  expect edges(viewport) == (980, 1000) and not viewport.can_zoom_in()
  viewport.zoom(0.0, 0.5)
  expect edges(viewport) == (0, 1000) and not viewport.can_zoom_out()
}

test "the view moves only for what's outside it" {
  var viewport = Viewport.near(0, 100_000)
  viewport.bring_into_view(9000, 10_000)
  expect edges(viewport) == (0, 11_000)
  viewport.bring_into_view(40_000, 60_000)
  expect edges(viewport) == (37_000, 63_000)
}

test "the ruler has round times" {
  expect Viewport.near(60_000, 99_000).ticks(760.0).map(tick => tick.label)
    == ["0:56", "0:58", "1:00", "1:02", "1:04"]
  expect Viewport.showing_all(170).ticks(760.0).map(tick => tick.label)
    == ["0:00.000", "0:00.050", "0:00.100", "0:00.150"]
  expect Viewport.showing_all(1_000_000_000_000_000).ticks(760.0).size <= 9
}

test "a narrow ruler has fewer times, and one that hasn't been measured has none" {
  expect Viewport.showing_all(3120).ticks(272.0).map(tick => tick.label)
    == ["0:00", "0:01", "0:02", "0:03"]
  expect Viewport.showing_all(3120).ticks(0.0) == []
}

// A phone's ruler is 272 pixels wide. On the page, a character takes 6.63 and a label 11 more.
test "a ruler of any width has room for each time, and a phone's has two" (
  time: u32,
  zoom: u16,
  room: u16,
) {
  var viewport = Viewport.near(time % each(2000, 4_000_000, 400_000_000), 400_000_000)
  viewport.zoom(F64(zoom) / each(100.0, 50_000.0), 0.5)
  for width in [F64(room), 272.0] {
    ticks = viewport.ticks(width)
    expect width < 272.0 or ticks.size >= 2
    for at in 1..ticks.size {
      between = (viewport.place_of(ticks[at].time) - viewport.place_of(ticks[at - 1].time)) * width
      expect between > F64(ticks[at - 1].label.size) * 6.63 + 11.0
      expect clock(ticks[at].time).strip_prefix(ticks[at].label) is some("" | ".000")
    }
  }
}

test "another roll has the same zoom, and lines up where it can" {
  leader = Viewport.near(50_000, 100_000)
  expect edges(leader.alongside(50_000, 20_000, 80_000)) == (14_500, 25_500)
  expect edges(leader.alongside(0, 20_000, 80_000)) == (19_780, 30_780)
  expect edges(leader.alongside(50_000, 79_000, 80_000)) == (69_000, 80_000)
}

test "a view that's wider than its roll holds still, and can only zoom in" {
  var viewport = Viewport.showing_all(1000).alongside(0, 100, 400)
  viewport.pan(0.5)
  viewport.zoom(each(1.0, 0.5), 0.5)
  expect edges(viewport) == (0, 1000) and not viewport.can_zoom_out() and not viewport.fits_roll()
  viewport.zoom(4.0, 0.0)
  expect edges(viewport) == (0, 250)
}

test "the other roll's cursor is always in view" (
  times: (u32, u32, u32),
  ends: (u32, u32),
  zoom: u16,
) {
  var leader = Viewport.near(times.0, ends.0)
  leader.zoom(F64(zoom) / 100.0, 0.5)
  other = leader.alongside(times.1, times.2, Int(times.2) + ends.1 + 20)
  expect other.shows(times.2) and other.width == leader.width
}
