// The page's title, and the buttons that are always there.
import icons { Icon }
import ../game
import ../saved
import ./help { Help }
import ./night_picker { NightPicker }

pub view TopBar() {
  var is_picking = false
  var is_helping = false

  <header class="top">
    <h1>"Stoking the Hill Kiln"</h1>
    <button class="ghost" aria-label="Nights" on.click={@is_picking = true}>
      <Icon name={icons.moon}/><span class="wide-only">"Nights"</span>
    </button>
    <button class="ghost" aria-label="How to play" on.click={@is_helping = true}>
      <Icon name={icons.book_open}/><span class="wide-only">"How to play"</span>
    </button>
    <button
      class="ghost"
      aria-label="Steady hand"
      aria-pressed={saved.is_steady}
      data-tip="Throw right at the mark, with no timing"
      on.click={saved.set_steady(not saved.is_steady)}
    >
      <Icon name={icons.hand}/><span class="wide-only">"Steady hand"</span>
    </button>
    <button
      class="ghost icon"
      aria-label="Mute"
      aria-pressed={not saved.has_sound}
      data-tip="Mute"
      on.click={saved.set_sound(not saved.has_sound)}
    >
      <Icon name={if saved.has_sound { icons.volume_2 } else { icons.volume_x }}/>
    </button>
    <button
      class="ghost icon"
      aria-label="Start this night again"
      data-tip="Start this night again"
      on.click={game.start_again()}
    >
      <Icon name={icons.rotate_ccw}/>
    </button>
  </header>
  if @is_picking { <NightPicker on.close={@is_picking = false}/> }
  if @is_helping {
    <Help
      on.close={
        @is_helping = false
        game.focus_kiln()
      }
    />
  }
}
