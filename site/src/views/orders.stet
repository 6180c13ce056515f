// A card for each pot, with the finish that was ordered and how near the pot has come to it.
import ../game
import ../picture/glaze
import ../picture/measure { Measure }
import ../rules/finish { Band }
import ../rules/firing { Record }
import ../rules/kiln { Pot }
import ../rules/market { Progress }
import ../rules/stacking
import ./pot_picture { PotPicture }

table describe(progress: Progress) -> Str {
  :wants_both => "Needs heat and ash"
  :wants_heat => "Needs heat"
  :wants_ash  => "Needs ash"
  :ready      => "Just right"
  :too_hot    => "Too much heat"
  :too_ashy   => "Too much ash"
  :overheated => "Overheated"
}

pub fn range_of(band: Band) -> Text {
  if band.limit is some(limit) { "{band.least}–{limit - 1}" } else { "{band.least}+" }
}

pub view Orders() {
  live shading_pots = game.shown_pots.map(pot => {
    if game.is_stacking { stacking.pot_shading(game.shown_pots, pot.spot) } else { none }
  })

  <ol class="orders" aria-label="Orders">
    for i, pot in game.firing.load.pots key i {
      <Order
        number={i + 1}
        pot={pot}
        now={game.firing.records[i]}
        next={game.forecast[i]}
        behind={@shading_pots[i]}
      />
    }
  </ol>
}

// `behind` is the position in the load of a pot that shades this one.
view Order(number: Int, pot: Pot, now: Record, next: Record, behind: Int?) {
  live progress = market.progress(now, pot.order)

  <li class="order" class.ready={@progress == :ready} class.lost={@progress.is_lost()}>
    <div class="heading">
      <PotPicture form={pot.form} record={glaze.sample(pot.order)} pixels={80}/>
      <div>
        <small><b>"{number}"</b> " {pot.form.label}"</small>
        <strong>{pot.order.label}</strong>
      </div>
    </div>
    <Gauge measure={:heat} now={now.heat} next={next.heat} wanted={pot.order.heat}/>
    <Gauge measure={:ash} now={now.ash} next={next.ash} wanted={pot.order.ash}/>
    <p class="progress">
      // This takes the line over, since a taller card could shift the kiln in the middle of a drag.
      if behind is some(large) {
        <span class="behind">"Behind pot {large + 1}"</span>
      } else {
        {describe(@progress)}
      }
      if now.is_chipped { <span class="chip-note">", chipped"</span> }
    </p>
  </li>
}

// The solid bar is what the pot has had, the faint one is what the next stick would add, and the
// frame is what the order calls for.
view Gauge(measure: Measure, now: Int, next: Int, wanted: Band) {
  live span = measure.span(wanted)

  <div class="gauge {measure.name}" class.over={wanted.is_passed_by(next)}>
    <span class="reading">
      "{measure.label} " <b>"{now}"</b>
      if next > now { <span class="gain">" +{next - now}"</span> }
    </span>
    <span class="wanted"><span class="sr-only">"wants "</span>{range_of(wanted)}</span>
    <div class="track">
      <i class="next" style.width="{measure.share(next) * 100.0}%"></i>
      <i class="now" style.width="{measure.share(now) * 100.0}%"></i>
      <i
        class="band"
        style.left="{@span.0 * 100.0}%"
        style.width="{(@span.1 - @span.0) * 100.0}%"
      ></i>
    </div>
  </div>
}
