// Some keyboards' AltGr sends a Ctrl key first, and then goes down without Ctrl's flag. That
// settles the Ctrl key as up, so it's excused for the repeats and the release that are still to
// come.
part of keyboard

pub fn excuses_ctrl(stroke: Stroke) -> Bool {
  stroke.key.name == "AltGraph" and stroke.flags is some(flags) and not flags.has(:ctrl)
}

pub fn Keyboard.is_excused(self, name: Str) -> Bool { @excused_ctrl_keys.has(name) }

// This has to come before the flags are followed, while the keys are still held.
fn Keyboard.excuse_ctrl_keys(edit self) {
  claim identical(self, Keyboard { ..old self, excused_ctrl_keys: @excused_ctrl_keys })
  claim every name, hold in @holds {
    if hold.modifier == :ctrl and hold.status != :up { @excused_ctrl_keys.has(name) }
  }

  for name, hold in @holds {
    if hold.modifier == :ctrl and hold.status != :up { @excused_ctrl_keys.add(name) }
  }
}

fn Keyboard.end_excuse(edit self, key: Key) { _ = @excused_ctrl_keys.swap_remove(key.name) }
