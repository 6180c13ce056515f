// A dialog that lists the nights, with the stars that each has earned.
import widgets/dialog
import ../game
import ../rules/nights { Night }
import ../rules/potluck
import ../saved
import ./star_row { StarRow }

pub view NightPicker(on.close) {
  fn pick(night: Night) {
    game.switch_to(night)
    on.close()
  }

  <dialog.Dialog aria-label="Choose a night" on.close={on.close()}>
    <h2>"Choose a night"</h2>
    <ol class="nights">
      for night in nights.season key night.title {
        sticks = night.supply.pine + night.supply.oak
        <Choice
          title={night.title}
          detail="{night.load.pots.size} pots, {sticks} sticks"
          on.pick={pick(night)}
        />
      }
      <Choice
        title={potluck.title}
        detail="A new load every time"
        on.pick={pick(game.new_potluck())}
      />
    </ol>
    <footer><button on.click={on.close()}>"Close"</button></footer>
  </dialog.Dialog>
}

view Choice(title: Str, detail: Str, on.pick) {
  live restacked_stars = saved.best_restacked_stars(title)

  <li>
    <button
      class="plain"
      aria-label={title}
      aria-current={title == game.play.night.title}
      on.click={on.pick()}
    >
      <span><strong>{title}</strong><small>{detail}</small></span>
      <StarRow count={saved.best_stars(title)}/>
      if @restacked_stars > 0 {
        <span class="restacked">
          <small>"Your stack"</small><StarRow count={@restacked_stars}/>
        </span>
      }
    </button>
  </li>
}
