// The pots come out of the kiln, and are sold.
import ../game
import ../rules/firing { Record }
import ../rules/kiln { Pot }
import ../rules/market { Stars }
import ../rules/nights
import ./pot_picture { PotPicture }
import ./star_row { StarRow }

table verdict(stars: Stars) -> Str {
  0    => "The kiln had other ideas"
  1    => "Enough to buy more wood"
  2    => "A fine firing"
  else => "Every order, and not a chip"
}

pub view Dawn() {
  live stars = market.stars(game.firing)
  live pots = game.firing.load.pots

  <section class="light dawn">
    <header>
      <div>
        <p class="eyebrow">"Dawn after {game.play.night.title}"</p>
        <h2 tabindex="-1" autofocus>{verdict(@stars)} " " <StarRow count={@stars}/></h2>
        if game.play.is_restacked() { <p class="restacked">"Your own stack"</p> }
        <p class="takings">
          "{market.orders_filled(game.firing)} of {@pots.size} pots came out as ordered. You made "
          <b>"{market.takings(game.firing)} of {market.full_takings(game.firing)} coins"</b>
          "."
        </p>
      </div>
      <div class="row">
        <button class.primary={@stars == 0} on.click={game.start_again()}>
          "Fire this load again"
        </button>
        if nights.after(game.play.night) is some(next) {
          <button class.primary={@stars > 0} on.click={game.switch_to(next)}>"Next night"</button>
        } else {
          <button class.primary={@stars > 0} on.click={game.switch_to(game.new_potluck())}>
            "New potluck"
          </button>
        }
      </div>
    </header>
    <ol class="table">
      for i, pot in @pots key i {
        <li style.animation-delay="{200 + i * 140}ms">
          <Piece number={i + 1} pot={pot} record={game.firing.records[i]}/>
        </li>
      }
    </ol>
  </section>
}

view Piece(number: Int, pot: Pot, record: Record) {
  live is_as_ordered = record.finish() == pot.order

  <PotPicture form={pot.form} record={record} pixels={420}/>
  <div class="label">
    <h3>{record.finish().label}</h3>
    <p class="facts">"{number} {pot.form.label} · heat {record.heat} · ash {record.ash}"</p>
    <p class="sale" class.filled={@is_as_ordered}>
      if @is_as_ordered { "As ordered" } else { "Wanted {pot.order.label}" }
      if record.is_chipped { " · Chipped" }
      " · " <b>{market.price(record, pot.order).with_noun("coin", "coins")}</b>
    </p>
  </div>
}
