// What the toolbar and the keyboard can do. One table feeds both.
import icons { Icon }
import widgets/shortcuts
import ../session/cursor
import ../session/playback

pub table Command  | label: Str           | keys: Str | icon: icons.Drawing {
  first            | "Go to the start"    | "home"    | icons.skip_back
  back             | "Previous event"     | "left"    | icons.chevron_left
  play             | "Play or pause"      | "p"       | icons.play
  forward          | "Next event"         | "right"   | icons.chevron_right
  last             | "Go to the end"      | "end"     | icons.skip_forward
  previous_finding | "Previous finding"   | "["       | icons.arrow_left_to_line
  next_finding     | "Next finding"       | "]"       | icons.arrow_right_to_line
  zoom_out         | "Zoom out"           | "-"       | icons.zoom_out
  zoom_in          | "Zoom in"            | "="       | icons.zoom_in
  show_all         | "Show the whole log" | "0"       | icons.move_horizontal
}

pub const with_keys =
  Command.all.map(id => shortcuts.Command { id, label: id.label, keys: id.keys })

pub fn run(command: Command) {
  match command {
    :first => cursor.jump_to(0)
    :back => cursor.jump_to(cursor.player.position - 1)
    :play => playback.play_or_pause()
    :forward => cursor.step()
    :last => cursor.jump_to(cursor.player.events.size)
    :previous_finding => cursor.choose(cursor.neighbors.previous else return)
    :next_finding => cursor.choose(cursor.neighbors.next else return)
    :zoom_out => cursor.zoom(0.5)
    :zoom_in => cursor.zoom(2.0)
    :show_all => cursor.show_all()
  }
}

fn can_run(command: Command) -> Bool {
  match command {
    :first | :back => cursor.player.position > 0
    :play => true
    :forward | :last => not cursor.player.is_at_end()
    :previous_finding => cursor.neighbors.previous is not none
    :next_finding => cursor.neighbors.next is not none
    :zoom_out => cursor.viewport.can_zoom_out()
    :zoom_in => cursor.viewport.can_zoom_in()
    :show_all => not cursor.viewport.fits_roll()
  }
}

pub view CommandButton(command: Command) {
  is_pausing = command == :play and playback.is_playing

  <button
    class="icon"
    class.ghost={command != :play}
    aria-label={command.label}
    data-tip={command.label}
    data-tip-keys={command.keys}
    disabled={not can_run(command)}
    on.click={run(command)}
  >
    <Icon name={if is_pausing { icons.pause } else { command.icon }}/>
  </button>
}
