// Where the findings are on the roll.
import ../compare/comparison { Side }
import ../findings/finding { Fault }
import ../roll/lanes { Roll }
import ../roll/picture { column_of, extent_of }
import ../session/comparing
import ../session/cursor

// Only the first of any that would cover each other gets a pin, unless another is the chosen one.
const columns_per_pin = 12

pub fn pinned_in(side: Side) -> List<Size> {
  (viewport, chosen) = (comparing.viewport_of(side), comparing.chosen_in(side))
  var indexes = List<Size>(), free_from = 0
  for index, finding in comparing.recording_of(side).findings {
    column = column_of(finding.time, viewport)
    if viewport.shows(finding.time) and (column >= free_from or chosen == index) {
      indexes.push(index)
      free_from = column + columns_per_pin
    }
  }

  indexes
}

pub view Pins(side: Side, pinned: [Size]) {
  for index in pinned {
    finding = comparing.recording_of(side).findings.get(index) else continue
    <div
      class="mark"
      class.current={comparing.chosen_in(side) == index}
      style.left="{comparing.viewport_of(side).place_of(finding.time) * 100.0}%"
    >
      <button
        class="plain"
        aria-label="Go to finding {index + 1}"
        data-tip={finding.title()}
        on.click={
          comparing.lead(side)
          cursor.choose(index)
        }
      >
        "{index + 1}"
      </button>
    </div>
  }
}

// The chosen finding's cause can be in view while its pin isn't.
pub fn outlined_in(side: Side, pinned: [Size]) -> Set<Size> {
  var outlined = Set.of(pinned)
  if comparing.chosen_in(side) is some(index) { outlined.add(index) }
  outlined
}

pub type Place = of_key(name: Text) | shortcuts | composition

// A modifier that only a shortcut names has no lane of its own.
fn place_of(fault: Fault, roll: Roll) -> Place? {
  match fault {
    :of_key(key, _) => if roll.keys.has(key.name) {
      Place.of_key(key.name)
    } else {
      Place.shortcuts
    }
    :of_composition(_, _) => Place.composition
    :shortcut_without_ctrl_or_meta(_) => Place.shortcuts
    :keys_without_focus => none
  }
}

// Outlines each finding that belongs in this lane, from its cause to where it's exposed.
pub view Outlines(side: Side, outlined: Set<Size>, place: Place) {
  for index in outlined {
    finding = comparing.recording_of(side).findings.get(index) else continue
    is_here = place_of(finding.fault, comparing.recording_of(side).roll) == place
    extent = extent_of(finding.since, finding.time, comparing.viewport_of(side))
    if is_here and extent.width > 0.0 {
      <span class="outline" style.left="{extent.left}%" style.width="{extent.width}%"></span>
    }
  }
}
