// The old potter, who can look at a load and plan a way to fire every pot in it.
import random { Rng }
import ./draft { Dose, Wood, dose }
import ./finish { Band, finish_for }
import ./flight { Toss, fly }
import ./kiln { Load, Spot }

const throws_considered = 300
const second_thoughts = 8000

// A pot that's this far inside its bands leaves a player enough room for error.
const comfortable_margin = 7

// A throw that touches nothing, and what it would send to each pot.
pub data PlannedThrow { wood: Wood, toss: Toss, doses: List<Dose> }

// Starts with throws at random, and keeps each change to one of them that does no harm.
pub fn plan(load: Load, woods: [Wood], count: Size, edit rng: Rng) -> List<PlannedThrow> {
  choices = clean_throws(load, woods, edit rng)
  var throws = rng.sample(choices, count)
  var best = merit(totals(throws, load))
  for _ in 0..second_thoughts {
    at = rng.below(throws.size)
    replaced = replace(edit throws[at], choices[rng.below(choices.size)])
    tried = merit(totals(throws, load))
    if tried >= best { best = tried } else { throws[at] = replaced }
  }

  throws
}

fn clean_throws(load: Load, woods: [Wood], edit rng: Rng) -> List<PlannedThrow> {
  var found = List<PlannedThrow>()
  for _ in 0..throws_considered {
    port = rng.below(kiln.ports.size)
    x = kiln.ports[port] + 10 * (rng.below(7) - 3)
    toss = Toss { port, toward: Spot { x, y: 40 + 10 * rng.below(24) } }
    wood = woods[rng.below(woods.size)]
    flight = fly(wood, toss, load)
    if not flight.knocks.is_empty() or flight.landing.stick.spot != toss.toward { continue }
    doses = load.pots.map(pot => dose(flight.landing.stick, pot.spot, load.pots))
    found.push(PlannedThrow { wood, toss, doses })
  }

  found
}

// What all of these throws would send to each pot.
pub fn totals(throws: [PlannedThrow], load: Load) -> List<Dose> {
  List.filled_by(load.pots.size, i => {
    Dose { heat: throws.sum(it => it.doses[i].heat), ash: throws.sum(it => it.doses[i].ash) }
  })
}

// A good firing spoils nothing, leaves room for error, and has many different finishes.
fn merit(doses: [Dose]) -> Int {
  finishes = doses.map(it => finish_for(it.heat, it.ash))
  sameness = finishes.sum(one => finishes.count(other => other == one))
  2 * doses.sum(it => min(room_for_error(it), comfortable_margin)) - sameness
}

// How far a pot is from having another finish. For a spoiled pot it's below zero.
pub fn room_for_error(total: Dose) -> Int {
  if total.heat < finish.gentle_heat { return total.heat - finish.gentle_heat - 10 }
  if total.heat >= finish.ruinous_heat { return finish.ruinous_heat - total.heat - 10 }
  reached = finish_for(total.heat, total.ash)
  min(margin(total.heat, reached.heat), margin(total.ash, reached.ash))
}

fn margin(amount: Int, band: Band) -> Int {
  above = if band.least == 0 { comfortable_margin } else { amount - band.least }
  if band.limit is some(limit) { min(above, limit - 1 - amount) } else { above }
}
