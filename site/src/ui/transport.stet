// The toolbar that moves the cursor.
import ../log/plain { write_change }
import ../log/times { clock }
import ../session/cursor
import ../session/playback { Speed }
import ./commands { Command, CommandButton }

pub view Transport(children: view()) {
  <div class="transport">
    children()
    <Buttons commands={[:first, :back, :play, :forward, :last]}/>
    <div class="to-findings"><Buttons commands={[:previous_finding, :next_finding]}/></div>
    <select aria-label="Speed" value={playback.speed} on.change={playback.set_speed(value)}>
      for speed in Speed.all { <option value={speed.name}>{speed.label}</option> }
    </select>
    <span class="clock">{clock(cursor.player.time)}</span>
    <span class="position">
      "Event"
      <input
        aria-label="Event number"
        inputmode="numeric"
        value={Int(cursor.player.position)}
        on.focus={playback.pause()}
        on.change={cursor.jump_to(value)}
      />
      "of {cursor.player.events.size.with_commas()}"
    </span>
    <span class="latest wide-only">
      if cursor.player.latest_event() is some(latest) { {write_change(latest.change)} }
    </span>
    <Buttons commands={[:zoom_out, :zoom_in, :show_all]}/>
  </div>
}

view Buttons(commands: [Command]) {
  <div class="buttons">
    for command in commands { <CommandButton command={command}/> }
  </div>
}
