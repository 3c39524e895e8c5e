test "bars are cut off at the edges of the view, and those outside it are left out" {
  var viewport = Viewport.showing_all(800)
  viewport.zoom(2.0, 0.5)
  spans = [(0, 100), (150, 300), (500, 700), (750, 800)].map(((from, to)) => Span { from, to })
  expect picture_of(spans, viewport).bars.map(bar => bar.extent)
    == [Extent { left: 0.0, width: 25.0 }, Extent { left: 75.0, width: 25.0 }]
  expect path_through(columns_of([100, 300, 300, 400, 700], viewport)) == "M250 0v1M500 0v1"
}

test "thin spans share a sliver, but an unknown one is still drawn as unknown" {
  spans = [
    Span { from: 0, to: 10 },
    Span { from: 20, to: 30 },
    Span { from: 30, to: 40, look: :unknown },
    Span { from: 500_000, to: 500_010 },
  ]
  picture = picture_of(spans, Viewport.showing_all(1_000_000))
  expect picture.slivers == [0, 500] and picture.bars.map(bar => bar.span) == [spans[2]]
}

test "the overview's heights follow the number of events" {
  events = [0, 1, 2, 24, 25, 99].map(time => Event { time, change: :compose_start })
  expect activity(events, 100, 4) == [1.0, 0.25, 0.0, 0.25]
}
