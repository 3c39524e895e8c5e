test "modifiers are recognized in each toolkit's spelling" {
  expect modifier_of(each("ShiftLeft", "Shift_R", "VK_LSHIFT", "Left Shift", "shift")) == :shift
  expect modifier_of(each("ControlRight", "Control_L", "KEY_LEFTCTRL", "RCtrl")) == :ctrl
  expect modifier_of(each("AltLeft", "VK_LMENU", "kVK_RightOption")) == :alt
  expect modifier_of(each("MetaLeft", "Super_L", "VK_RWIN", "Cmd")) == :meta
}

test "keys that only sound like modifiers aren't" {
  expect modifier_of(each("AltGraph", "ISO_Level3_Shift", "Menu", "ArrowLeft", "L", "")) is none
}

expect Key("a") == Key("A")
expect Key("ß").name == "ß"
