import icons { Icon }
import widgets/menus
import widgets/tooltips
import ./samples/samples { Sample }
import ./session
import ./ui/roll_view { RollView }
import ./ui/summary { Summary }

view Page() {
  <div class="app">
    <TopBar/>
    <main>
      <Summary/>
      <RollView/>
    </main>
    <tooltips.Tooltips/>
  </div>
}

view TopBar() {
  <header>
    <h1><Icon name={icons.piano}/>"Keyboard Event Piano Roll"</h1>
    <p class="muted tagline">"See which key stuck, when, and how to make it happen again."</p>
    <div class="row">
      <menus.Menu>
        view label() { "Samples" <Icon name={icons.chevron_down}/> }
        for sample in Sample.all {
          <menus.MenuItem on.click={session.open_sample(sample)}>{sample.title}</menus.MenuItem>
        }
      </menus.Menu>
    </div>
  </header>
}
