// A night that's stacked at random. Its orders are whatever the old potter's plan would make, so
// there's always a way to fill them all.
import random { Rng }
import ./draft { Wood }
import ./finish { Order, finish_for }
import ./firing { Pile }
import ./kiln { Form, Load, Pot, Spot }
import ./nights { Night, Seed }
import ./potter { PlannedThrow }

pub const title = "Potluck"
const least_room_for_error = 4

pub fn night(seed: Seed) -> Night { planned_night(seed).0 }

fn planned_night(seed: Seed) -> (Night, List<PlannedThrow>) {
  var rng = random.new(seed)
  loop {
    load = stack(edit rng)
    throws = potter.plan(load, Wood.all, load.pots.size + 7, edit rng)
    if ordered(load, throws) is some(pots) {
      pine = throws.count(it => it.wood == :pine)
      supply = Pile { pine: pine + 2, oak: throws.size - pine + 1 }
      advice = "Nobody has fired this load before, but every order in it can be filled."
      return (Night { title, advice, load: Load { ..load, pots }, supply, seed }, throws)
    }
  }
}

// Each shelf gets a pot at its near end, at its far end, or at both. Their orders come later.
fn stack(edit rng: Rng) -> Load {
  var load = Load { shelves: [], pots: [] }
  for port, middle in kiln.ports {
    load.shelves.push(nights.bay(port))
    ends: List<Int> = if rng.chance(0.6) {
      [70, 200]
    } else if rng.chance(0.5) {
      [70]
    } else {
      [200]
    }

    for y in ends {
      form = Form.all[rng.below(Form.all.size)]
      load.pots.push(Pot {
        form,
        spot: Spot { x: middle + 100, y: y + rng.below(35) },
        order: :blush,
      })
    }
  }

  load
}

// The pots with the orders that these throws fill, unless one of them would be a near thing.
fn ordered(load: Load, throws: [PlannedThrow]) -> List<Pot>? {
  var pots = List<Pot>()
  for i, total in potter.totals(throws, load) {
    if potter.room_for_error(total) < least_room_for_error { return none }
    pots.push(Pot { ..load.pots[i], order: try Order.of(finish_for(total.heat, total.ash)) })
  }

  pots
}
