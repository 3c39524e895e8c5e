import icons { Icon }
import widgets/menus
import widgets/shortcuts
import widgets/toasts
import widgets/tooltips
import ./samples/samples { Sample }
import ./session/comparing
import ./session/opening
import ./ui/commands
import ./ui/legend { HelpDialog }
import ./ui/paste_dialog { CompareDialog, PasteDialog }
import ./ui/record_dialog { RecordDialog }
import ./ui/roll_view { RollView }
import ./ui/side_panel { SidePanel }
import ./ui/state_panel { StatePanel }
import ./ui/summary { Summary }
import ./ui/transport { Transport }
import ./ui/two_runs { TwoRuns }

type Dialog = paste | compare | record | help

var dialog: Dialog? = none

view Page() {
  var listener = shortcuts.Listener()

  <div
    class="app"
    on.keydown={
      if @listener.press(event, commands.with_keys) is some(command) { commands.run(command) }
    }
  >
    <TopBar/>
    <main class.comparing={comparing.on_screen is not none}>
      if comparing.on_screen is some(comparison) {
        <TwoRuns comparison={comparison}/>
      } else {
        <Summary side={comparing.leader}/>
        <Transport/>
        <RollView side={comparing.leader}/>
        <StatePanel side={comparing.leader}/>
      }
    </main>
    <SidePanel/>
    if @dialog == :paste { <PasteDialog on.close={@dialog = none}/> }
    if @dialog == :compare { <CompareDialog on.close={@dialog = none}/> }
    if @dialog == :record { <RecordDialog on.close={@dialog = none}/> }
    if @dialog == :help { <HelpDialog on.close={@dialog = none}/> }
    <tooltips.Tooltips/>
    <toasts.ToastList/>
  </div>
}

view TopBar() {
  <header>
    <h1><Icon name={icons.piano}/>"Keyboard Event Piano Roll"</h1>
    <p class="muted tagline">"See which key stuck, when, and how to make it happen again."</p>
    <div class="row">
      <button
        class="ghost icon wide-only"
        aria-label="Help"
        data-tip="Help"
        on.click={@dialog = :help}
      >
        <Icon name={icons.circle_question_mark}/>
      </button>
      <menus.Menu>
        view label() { "Samples" <Icon name={icons.chevron_down}/> }
        for sample in Sample.all {
          <menus.MenuItem on.click={opening.open_sample(sample)}>{sample.title}</menus.MenuItem>
        }
        <hr/>
        <menus.MenuItem on.click={opening.open_two_systems()}>
          "One test on two systems"
        </menus.MenuItem>
      </menus.Menu>
      <menus.Menu>
        view label() { "Compare with…" <Icon name={icons.chevron_down}/> }
        <menus.MenuItem on.click={@dialog = :compare}>"A pasted log or a file"</menus.MenuItem>
        <hr/>
        for sample in Sample.all {
          <menus.MenuItem on.click={opening.compare_with_sample(sample)}>
            {sample.title}
          </menus.MenuItem>
        }
      </menus.Menu>
      <button on.click={@dialog = :record}><Icon name={icons.circle_dot}/>"Record"</button>
      <button class="primary" on.click={@dialog = :paste}>
        <Icon name={icons.clipboard_paste}/>"Paste a log"
      </button>
    </div>
  </header>
}
