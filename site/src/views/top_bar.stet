// The page's title, and the buttons that are always there.
import icons { Icon }
import ../game
import ./night_picker { NightPicker }

pub view TopBar() {
  var is_picking = false

  <header class="top">
    <h1>"Stoking the Hill Kiln"</h1>
    <button class="ghost" aria-label="Nights" on.click={@is_picking = true}>
      <Icon name={icons.moon}/><span class="wide-only">"Nights"</span>
    </button>
    <button
      class="ghost icon"
      aria-label="Start this night again"
      data-tip="Start this night again"
      on.click={game.switch_to(game.play.night)}
    >
      <Icon name={icons.rotate_ccw}/>
    </button>
  </header>
  if @is_picking { <NightPicker on.close={@is_picking = false}/> }
}
