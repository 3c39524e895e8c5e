// The state at the cursor: the keys, the focus, the composition and the text.
import ../compare/comparison { Side }
import ../key_caps { lit_places, rows }
import ../log/times { length }
import ../replay/document { Document }
import ../replay/keyboard { Status }
import ../session/comparing
import ../wording { ending_of, window_name }

const text_shown = 4000

pub view StatePanel(side: Side) {
  <section class="state" aria-label="State at the cursor">
    <KeyboardPicture side={side}/>
    <Facts side={side}/>
    <Documents side={side}/>
  </section>
}

view KeyboardPicture(side: Side) {
  live lit = lit_places(comparing.player_of(side).state.keyboard)

  <div class="keyboard" aria-hidden="true">
    for index, row in rows key index {
      for cap in row {
        status = @lit.get(cap.place) else Status.up
        <span
          class="cap is-{status.name}"
          class.modifier={cap.is_modifier}
          style.grid-column="span {cap.width}"
        >
          {cap.label}
        </span>
      }
    }
  </div>
}

view Facts(side: Side) {
  state = comparing.player_of(side).state

  <dl class="facts">
    <dt>"Focus"</dt>
    <dd class.focused={not state.focus.is_away}>
      {if state.focus.is_away { "no window" } else { window_name(state.focus.window) }}
    </dd>
    <dt>"Down"</dt>
    <Keys side={side} status={:down}/>
    <dt>"Unknown"</dt>
    <Keys side={side} status={:unknown}/>
    <dt>"Composing"</dt>
    if state.composition() is some(composition) {
      <dd class="composing">
        "“{composition.draft}”"
        if composition.is_unknown() { <small>" unknown"</small> }
      </dd>
    } else {
      <dd>"nothing"</dd>
    }
    <dt>"So far"</dt>
    <dd>
      "{state.keyboard.presses.with_noun("press", "presses")}, "
      {state.keyboard.repeats.with_noun("repeat", "repeats")}
    </dd>
  </dl>
}

view Keys(side: Side, status: Status) {
  holds = comparing.player_of(side).state.keyboard.holds

  <dd>
    for name, hold in holds key name {
      if hold.status != status { continue }
      <span class="held" class.modifier={hold.modifier is not none}>
        {name}
        if status == :down {
          <small>" {length(comparing.player_of(side).time - hold.since)}"</small>
        }
      </span>
      " "
    }
    if not holds.any((_, hold) => hold.status == status) { "none" }
  </dd>
}

view Documents(side: Side) {
  state = comparing.player_of(side).state

  <div class="documents">
    for window, document in state.documents key window {
      <DocumentView
        window={window}
        document={document}
        is_focused={not state.focus.is_away and window == state.focus.window}
      />
    }
    if state.documents.is_empty() { <p class="window nothing">"Nothing has been typed yet."</p> }
  </div>
}

view DocumentView(window: Str, document: Document, is_focused: Bool) {
  <div class="window" class.active={is_focused}>
    <h3>{window_name(window)}</h3>
    <div class="page">
      <p>
        {ending_of(document.text, text_shown)}
        if document.composition is some(composition) {
          <u class="composing" class.is-unknown={composition.is_unknown()}>{composition.draft}</u>
        }
      </p>
    </div>
  </div>
}
