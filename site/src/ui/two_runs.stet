// Both runs of a comparison, one above the other, under the controls that they share.
import ../compare/comparison { Comparison, Side }
import ../compare/report { verdict_of }
import ../log/times { clock }
import ../session/comparing
import ./roll_view { RollView }
import ./state_panel { StatePanel }
import ./summary { Summary }
import ./transport { Transport }

pub view TwoRuns(comparison: Comparison) {
  <div class="outcome">
    <p role="status" class.warning={comparison.is_too_different}>
      {verdict_of(comparison, comparing.differences)}
    </p>
    <label>
      <input
        type="checkbox"
        role="switch"
        checked={comparing.is_cmd_ctrl}
        on.change={comparing.set_cmd_is_ctrl(checked)}
      />
      "Cmd is Ctrl"
    </label>
  </div>
  <div class="controls">
    <Transport>
      <div class="segmented" role="group" aria-label="The run that leads">
        for side in Side.all {
          <button
            aria-label="Lead with {side.label}"
            data-tip="Lead with {side.label}"
            aria-pressed={side == comparing.leader}
            on.click={comparing.lead(side)}
          >
            {side.label}
          </button>
        }
      </div>
    </Transport>
  </div>
  for side in Side.all {
    <div
      class="run run-{side.name}"
      class.leads={side == comparing.leader}
      role="presentation"
      on.click={comparing.lead(side)}
    >
      <Summary side={side}/>
      <RollView side={side}/>
      <div class="at-cursor">
        <Whereabouts side={side}/>
        <StatePanel side={side}/>
      </div>
    </div>
  }
}

view Whereabouts(side: Side) {
  player = comparing.player_of(side)
  role = if side == comparing.leader { "leads" } else { "follows" }

  <p class="whereabouts">
    "{side.label} {role}, at event {player.position.with_commas()} · {clock(player.time)}"
  </p>
}
