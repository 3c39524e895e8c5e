// What a key event's modifier flags say about the modifier keys.
part of keyboard

// A key's own flag is left out, since some systems give its value from before the event, and some
// from after.
fn Keyboard.follow_flags(edit self, stroke: Stroke, time: Time) {
  claim identical(self, Keyboard { ..old self, holds: @holds })
  claim every name, hold in old @holds {
    if hold.modifier is none or stroke.flags is none { @holds.get(name) == hold }
  }

  claim every name: Text { @holds.has(name) == (old @holds).has(name) }
  claim every name, hold in old @holds {
    @holds.get(name) == match (old self).flagged_status(name, stroke) {
      some(status) => Hold { ..hold, status, heard: time, evidence: :flags, is_overtaken: false }
      none => hold
    }
  }

  flags = stroke.flags else return

  // If both the left and the right key may be held, a flag that's set doesn't say which is.
  certain = flags.filter(
    flag => @holds.count((_, hold) => hold.modifier == flag and hold.status != :up) == 1
  )
  prove every name, hold in @holds {
    if hold.modifier is some(modifier) and hold.status != :up and flags.has(modifier) {
      certain.has(modifier) == not @has_rival(name, modifier)
    }
  }

  for _, edit hold in @holds {
    modifier = hold.modifier else continue
    if stroke.key.modifier == modifier or hold.status == :up { continue }
    if not flags.has(modifier) {
      hold = hold.settled(:up, time)
    } else if hold.status == :unknown and certain.has(modifier) {
      hold = hold.settled(:down, time)
    }
  }
}

fn Hold.settled(self, status: Status, time: Time) -> Hold {
  Hold { ..self, status, heard: time, evidence: :flags, is_overtaken: false }
}

// A key that first shows by a repeat or a release was held all along. So it may have set the flag
// that settled its modifier's other key, which is unknown after all.
fn Keyboard.doubt_other_side(edit self, key: Key) {
  claim identical(self, Keyboard { ..old self, holds: @holds })
  claim if key.modifier is none { identical(self, old self) }
  claim every name: Text {
    spec was = (old @holds).get(name)
    @holds.get(name) == was
      or (was is some(hold)
        and hold.may_stand_for(key)
        and @holds.get(name) == Hold { ..hold, status: :unknown })
  }

  if key.modifier is none or @holds.has(key.name) { return }
  for _, edit hold in @holds {
    if hold.may_stand_for(key) { hold.status = :unknown }
  }
}

fn Hold.may_stand_for(self, key: Key) -> Bool {
  @modifier == key.modifier and @status == :down and @evidence == :flags
}

// The status that a key event's flags change a key to, if they change it.
pub spec fn Keyboard.flagged_status(self, name: Text, stroke: Stroke) -> Status? {
  (hold, flags) = (try @holds.get(name), try stroke.flags)
  modifier = try hold.modifier
  if stroke.key.modifier == modifier or hold.status == :up { return none }
  if not flags.has(modifier) { return :up }
  if hold.status == :unknown and not @has_rival(name, modifier) { Status.down } else { none }
}

// Whether another key of the same modifier is down or unknown.
pub spec fn Keyboard.has_rival(self, name: Text, modifier: Modifier) -> Bool {
  any other, hold in @holds {
    other != name and hold.modifier == modifier and hold.status != :up
  }
}
