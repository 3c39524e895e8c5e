// What's proved of AltGr.
part of checks

// AltGraph without Ctrl's flag settles a held Ctrl key as up. Neither that nor the key's next event
// blames Ctrl, whether it's a repeat or a release.
pub proof fn alt_graph_spares_ctrl(state: State, alt_graph: Event, ctrl: Event, name: Text) {
  require state.keyboard.holds.get(name) is some(hold)
    and hold.modifier == :ctrl
    and hold.status == :down
  require is_typed_without(alt_graph, :ctrl) and alt_graph.stroke()?.key.name == "AltGraph"
  require ctrl.stroke()?.key == Key { name, modifier: :ctrl }

  // No log makes AltGraph itself a Ctrl key.
  require name != "AltGraph" and state.keyboard.holds.get("AltGraph")?.modifier != :ctrl

  spec settled = after(state, alt_graph)
  claim settled.keyboard.status(name) == :up
  claim every cause in check(state, alt_graph) { not blames_ctrl(cause.fault) }
  claim every cause in check(settled, ctrl) { not blames_ctrl(cause.fault) }
}

spec fn blames_ctrl(fault: Fault) -> Bool { fault is :of_key(key, _) and key.modifier == :ctrl }
