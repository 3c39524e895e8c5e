// One lane of the roll, with its name beside it.
import ../compare/comparison { Side }
import ../key_caps { lane_label }
import ../log/key_names { short_name }
import ../log/times { clock }
import ../roll/lanes { Lane, Span }
import ../roll/picture { Bar, columns, columns_of, path_through, picture_of }
import ../session/comparing
import ../wording { visible, window_name }

pub type Role = focus | shortcuts | composition | text | modifier | white_key | black_key

pub view LaneView(side: Side, lane: Lane, role: Role, children: view()) {
  live picture = picture_of(lane.spans, comparing.viewport_of(side))
  live is_down = role is :white_key | :black_key | :modifier
    and comparing.player_of(side).state.keyboard.status(lane.name) == :down

  <div class="lane lane-{role.name}" data-lane={lane.name}>
    <span class="name" class.pressed={@is_down}>{lane_label(lane.name)}</span>
    for bar in @picture.bars {
      <BarView side={side} bar={bar} name={lane.name} role={role}/>
    }
    <Lines at={@picture.slivers} class="slivers"/>
    <Lines at={columns_of(lane.repeats, comparing.viewport_of(side))} class="repeats"/>
    children()
  </div>
}

view BarView(side: Side, bar: Bar, name: Str, role: Role) {
  // A label that marks an instant would be in the wrong place if it stuck to the edge.
  if role is :shortcuts | :text and not comparing.viewport_of(side).shows(bar.span.from) { return }
  <div
    class="bar"
    class.unknown={bar.span.look == :unknown}
    style.left="{bar.extent.left}%"
    style.width="{bar.extent.width}%"
    data-tip={tip_for(bar.span, name, role, comparing.recording_of(side).roll.end)}
  >
    <span>{label_for(bar.span, name, role)}</span>
  </div>
}

fn label_for(span: Span, name: Str, role: Role) -> Text {
  match role {
    :focus => window_name(span.label)
    :shortcuts => span.label
    :composition if span.look == :unknown => "unknown"
    :composition | :text => visible(span.label)
    :modifier => if span.look == :unknown { "unknown" } else { "" }
    :white_key | :black_key => if short_name(name).size == 1 { short_name(name) } else { "" }
  }
}

fn tip_for(span: Span, name: Str, role: Role, roll_end: Int) -> Text {
  label = label_for(span, name, role)
  end = if span.to == roll_end { "the end" } else { clock(span.to) }
  stretch = "from {clock(span.from)} to {end}"
  match role {
    :focus => "{label} focused {stretch}"
    :composition if span.look == :unknown => "Composition “{visible(span.label)}” unknown {stretch}"
    :composition => "Composing “{label}” {stretch}"
    :shortcuts | :text => "{label} at {clock(span.from)}"
    else => "{name} {if span.look == :unknown { "unknown" } else { "down" }} {stretch}"
  }
}

// Any number of upright lines, as a single element.
pub view Lines(at: [Int], ...svg) {
  if at.is_empty() { return }
  <svg viewBox="0 0 {columns} 1" preserveAspectRatio="none" aria-hidden="true" ...>
    <path d={path_through(at)}/>
  </svg>
}
