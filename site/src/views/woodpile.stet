// The sticks that are left, and the choice of which wood to throw.
import ../game
import ../rules/draft { Wood }

table character(wood: Wood) -> Str {
  :pine => "Hot, with little ash"
  :oak  => "Cooler, with a lot of ash"
}

pub view Woodpile() {
  <div class="woodpile" role="group" aria-label="Woodpile">
    for wood in Wood.all {
      if game.firing.supply.count(wood) > 0 { <WoodButton wood={wood}/> }
    }
  </div>
}

view WoodButton(wood: Wood) {
  live left = game.firing.pile.count(wood)

  <button
    class="plain wood {wood.name}"
    aria-label="{wood.label}, {@left} left"
    aria-pressed={game.play.wood == wood}
    disabled={@left == 0}
    on.click={
      game.choose_wood(wood)
      game.focus_kiln()
    }
  >
    <strong>"{wood.label} " <span class="left">"{@left}"</span></strong>
    <span class="sticks">
      for i in 0..game.firing.supply.count(wood) { <i class.spent={i >= @left}></i> }
    </span>
    <small>{character(wood)}</small>
  </button>
}
