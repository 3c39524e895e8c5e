// Where the findings are on the roll.
import ../roll/picture { column_of, extent_of }
import ../session

// Only the first of any that would cover each other gets a pin, unless another is the chosen one.
const columns_per_pin = 12

live pinned = {
  var indexes = List<Size>(), free_from = 0
  for index, finding in session.recording.findings {
    column = column_of(finding.time, session.viewport)
    if session.viewport.shows(finding.time) and (column >= free_from or session.chosen == index) {
      indexes.push(index)
      free_from = column + columns_per_pin
    }
  }

  indexes
}

pub view Pins() {
  for index in @pinned {
    finding = session.recording.findings.get(index) else continue
    <div
      class="mark"
      class.current={session.chosen == index}
      style.left="{session.viewport.place_of(finding.time) * 100.0}%"
    >
      <button
        class="plain"
        aria-label="Go to finding {index + 1}"
        data-tip={finding.title()}
        on.click={session.choose(index)}
      >
        "{index + 1}"
      </button>
    </div>
  }
}

// The chosen finding's cause can be in view while its pin isn't.
live outlined = Set.of(if session.chosen is some(index) { @pinned + [index] } else { @pinned })

// Outlines each finding from its cause to where it's exposed, in a key's lane or else the
// composition's.
pub view Outlines(key_name: Text?) {
  for index in @outlined {
    finding = session.recording.findings.get(index) else continue
    is_here = match finding.fault {
      :of_key(key, _) => key_name == key.name
      :of_composition(_, _) => key_name is none
      :keys_without_focus => false
    }
    extent = extent_of(finding.since, finding.time, session.viewport)
    if is_here and extent.width > 0.0 {
      <span class="outline" style.left="{extent.left}%" style.width="{extent.width}%"></span>
    }
  }
}
