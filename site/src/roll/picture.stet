// What to draw for a lane. However long the log is, a lane has only a few hundred shapes.
import ../log/event { Event }
import ./lanes { Span }
import ./viewport { Viewport }

// Thin marks are snapped to this many columns.
pub const columns = 1000

const thinnest_bar = 0.003

// `left` and `width` are percentages.
pub data Extent { left: F64, width: F64 }
pub data Bar { key index: Int, span: Span, extent: Extent }

// A span that's too thin for a bar is a sliver, which is the number of its column.
pub data Picture { bars: List<Bar> = [], slivers: List<Int> = [] }

pub fn picture_of(spans: [Span], viewport: Viewport) -> Picture {
  (start, end) = (viewport.time_at(0.0), viewport.time_at(1.0))
  var picture = Picture {}, last_unknown = -1
  for index in spans.partition_point(span => span.to < start)..spans.size {
    span = spans[index]
    if span.from > end { break }

    // An unknown span is always a bar, since a sliver would look like a key that's down.
    column = column_of(span.from, viewport)
    is_thin = F64(span.to - span.from) < thinnest_bar * viewport.width
    if is_thin and span.look == :solid {
      if picture.slivers.last() != column { picture.slivers.push(column) }
    } else if not is_thin or column != last_unknown {
      picture.bars.push(Bar { index, span, extent: extent_of(span.from, span.to, viewport) })
      if span.look == :unknown { last_unknown = column }
    }
  }

  picture
}

// The part of a stretch of time that's in view.
pub fn extent_of(from: Int, to: Int, viewport: Viewport) -> Extent {
  (left, right) = (viewport.place_of(from).clamp(0.0, 1.0), viewport.place_of(to).clamp(0.0, 1.0))
  Extent { left: left * 100.0, width: (right - left) * 100.0 }
}

pub fn column_of(time: Int, viewport: Viewport) -> Int {
  (viewport.place_of(time) * F64(columns)).round().to_int_clamped(0, columns)
}

pub fn columns_of(times: [Int], viewport: Viewport) -> List<Int> {
  var found = List<Int>()
  for time in times {
    column = column_of(time, viewport)
    if viewport.shows(time) and found.last() != column { found.push(column) }
  }

  found
}

// An SVG path with an upright line in each of these columns.
pub fn path_through(marked: [Int]) -> Text { marked.map(column => "M{column} 0v1").join("") }

// How many events are in each equal slice of the time before `end`, as a share of the busiest's.
pub fn activity(events: [Event], end: Int, slices: Size) -> List<F64> {
  var counts = List.filled(slices, 0)
  for event in events { counts[Int(event.time) * slices / end] += 1 }
  busiest = max(counts.max() else 1, 1)
  counts.map(count => F64(count) / F64(busiest))
}
