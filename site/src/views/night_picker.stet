// A dialog that lists the nights, with the stars that each has earned.
import widgets/dialog
import ../game
import ../rules/nights { Night }
import ../saved
import ./star_row { StarRow }

pub view NightPicker(on.close) {
  fn pick(night: Night) {
    game.switch_to(night)
    on.close()
  }

  <dialog.Dialog aria-label="Choose a night" on.close={on.close()}>
    <h2>"Choose a night"</h2>
    <ol class="nights">
      for night in nights.season key night.title {
        <li>
          <button
            class="plain"
            aria-label={night.title}
            aria-current={night.title == game.play.night.title}
            on.click={pick(night)}
          >
            <span>
              <strong>{night.title}</strong>
              <small>
                "{night.load.pots.size} pots, {night.supply.pine + night.supply.oak} sticks"
              </small>
            </span>
            <StarRow count={saved.best_stars(night)}/>
          </button>
        </li>
      }
    </ol>
    <footer><button on.click={on.close()}>"Close"</button></footer>
  </dialog.Dialog>
}
