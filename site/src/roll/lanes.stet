// Turns a log into lanes of spans. They follow the replayed state, and have no rules of their own.
import ../log/event { Event, Stroke }
import ../log/key_names { short_name }
import ../log/keys { Modifier }
import ../replay/document { Composition }
import ../replay/keyboard { Hold }
import ../replay/state { State, after }

pub type Look = solid | unknown

pub data Span { from: Int, to: Int, label: Text = "", look: Look = :solid }

// A lane's spans are in order, and don't overlap.
pub data Lane {
  name: Text,
  modifier: Modifier? = none,
  spans: List<Span> = [],
  repeats: List<Int> = [],
}

pub data Roll {
  end: Int,  // This is a little after the last event, so that what it leaves held can be seen.
  focus: Lane = Lane { name: "Focus" },
  shortcuts: Lane = Lane { name: "Shortcuts" },
  composition: Lane = Lane { name: "Composing" },
  text: Lane = Lane { name: "Text" },
  keys: Map<Text, Lane> = Map(),
  last_state: State = State {},
}

pub fn Roll.new(events: [Event]) -> Roll {
  duration = events.last()?.time else 0
  var roll = Roll { end: duration + duration / 30 + 20 }, state = State {}
  if events.first()?.change is not some(:focus(_)) {
    roll.focus.open(Span { from: 0, to: roll.end })
  }

  for event in events {
    if event.change is :down(stroke) {
      roll.note_down(stroke, event.time, state.keyboard.is_repeat(stroke, event.time))
    }

    state = after(state, event)
    roll.follow(event, state)
  }

  roll.last_state = state
  roll
}

// Modifiers come first, then letters and digits, and then the keys with longer names.
pub fn Roll.key_names(self) -> List<Text> {
  ranked = @keys.map(
    (name, lane) => (
      lane.modifier.map(it => Int(it)) else Modifier.all.size,
      short_name(name).size > 1,
      Text(name),
    )
  )
  ranked.sorted().map(rank => rank.2)
}

fn Roll.note_down(edit self, stroke: Stroke, time: Int, is_repeat: Bool) {
  name = stroke.key.name
  edit lane = @keys.get_or_insert(name, Lane { name, modifier: stroke.key.modifier })
  if not is_repeat { return lane.close(time) }
  lane.repeats.push(time)

  // X11's release and press would otherwise cut the bar in two.
  if lane.spans.last() is some(last) and last.to == time and last.look == :solid {
    lane.spans[lane.spans.size - 1].to = @end
  }
}

fn Roll.follow(edit self, event: Event, state: State) {
  span = Span { from: event.time, to: @end }
  match event.change {
    :down(stroke) | :up(stroke) => for name, hold in state.keyboard.holds {
      if hold.modifier is not none or name == stroke.key.name { @follow_key(name, hold, span) }
    }
    :focus(_) | :blur(_) => {
      for name, hold in state.keyboard.holds { @follow_key(name, hold, span) }
      @follow_focus(state, span)
      @follow_composition(state, span)
    }
    :text(text) => @text.open(Span { ..span, label: text })
    :delete(_) => @text.open(Span { ..span, label: "⌫" })
    :shortcut(name) => @shortcuts.open(Span { ..span, label: name })
    :compose_start => @composition.open(span)
    :compose_update(draft) => @composition.relabel(Span { ..span, label: draft })
    :compose_end(text) => {
      if not text.is_empty() {
        @composition.relabel(Span { ..span, label: text })
        @text.open(Span { ..span, label: text })
      }

      @composition.close(event.time)
      @follow_composition(state, span)
    }
  }
}

fn Roll.follow_key(edit self, name: Str, hold: Hold, span: Span) {
  edit lane = @keys.get_or_insert(name, Lane { name, modifier: hold.modifier })
  look: Look = match hold.status {
    :up => return lane.close(span.from)
    :down => :solid
    :unknown => :unknown
  }

  if lane.open_at(span.from)?.look != look { lane.open(Span { ..span, look }) }
}

fn Roll.follow_focus(edit self, state: State, span: Span) {
  if state.focus.is_away { return @focus.close(span.from) }
  if @focus.open_at(span.from)?.label == state.focus.window { return }
  @focus.open(Span { ..span, label: state.focus.window })
}

// The lane has the composition of the window that has the focus, or that last had it. If there's
// none, it has the latest that's unknown in another window.
fn Roll.follow_composition(edit self, state: State, span: Span) {
  shown = state.composition() else latest_unknown(state) else return @composition.close(span.from)
  look: Look = if shown.is_unknown() { :unknown } else { :solid }
  drawn = @composition.open_at(span.from)
  if drawn?.look != look or drawn?.label != shown.draft {
    @composition.open(Span { ..span, label: shown.draft, look })
  }
}

fn latest_unknown(state: State) -> Composition? {
  var unknown = List<Composition>()
  for _, document in state.documents {
    if document.composition is some(left) and left.is_unknown() { unknown.push(left) }
  }

  unknown.max_by(left => left.since)
}

fn Lane.open_at(self, time: Int) -> read Span? {
  last = try @spans.last()
  if last.to > time { last } else { none }
}

// A span runs to the end of the roll until something closes it.
fn Lane.open(edit self, span: Span) {
  @close(span.from)
  @spans.push(span)
}

fn Lane.close(edit self, time: Int) {
  if @open_at(time) is not none { @spans[@spans.size - 1].to = time }
}

fn Lane.relabel(edit self, span: Span) {
  if @open_at(span.from)?.look != span.look { return @open(span) }
  @spans[@spans.size - 1].label = span.label
}
