// The five nights of the season, each with its load and its woodpile.
import ./finish { Order }
import ./firing { Pile }
import ./kiln { Coordinate, Form, Load, Pot, Shelf, Spot }

pub const seed_count = 1_000_000_000
pub type Seed = Int where 0 <= it < seed_count

// A potluck has the seed that it was stacked from.
pub data Night { title: Text, advice: Text, load: Load, supply: Pile, seed: Seed? = none }

fn pot(form: Form, x: Coordinate, y: Coordinate, order: Order) -> Pot {
  Pot { form, spot: Spot { x, y }, order }
}

// A shelf in the bay that's just uphill of this port.
pub fn bay(port: kiln.Port, near: Coordinate = 30, far: Coordinate = 275) -> Shelf {
  Shelf { left: kiln.ports[port] + 55, right: kiln.ports[port] + 145, near, far }
}

// A shelf that blocks the far end of this port's lane.
fn dead_end(port: kiln.Port, near: Coordinate) -> Shelf {
  Shelf { left: kiln.ports[port] - 45, right: kiln.ports[port] + 45, near, far: 285 }
}

const first_fire = Night {
  title: "First Fire",
  advice: "Heat only travels uphill, so land each stick below the pots that need it.",
  supply: Pile { pine: 11, oak: 0 },
  load: Load {
    shelves: [bay(0), bay(1), bay(2), bay(3), bay(4)],
    pots: [
      pot(:teapot, 180, 150, :scarlet),
      pot(:bottle, 380, 150, :amber),
      pot(:bowl, 580, 230, :blush),
      pot(:vase, 780, 90, :scarlet),
      pot(:jar, 980, 150, :sesame),
    ],
  },
}

const falling_ash = Night {
  title: "Falling Ash",
  advice: "Oak burns cooler than pine, and drops its ash a shelf or two further up.",
  supply: Pile { pine: 11, oak: 4 },
  load: Load {
    shelves: [bay(0), bay(1), bay(2), bay(3), bay(4)],
    pots: [
      pot(:bowl, 180, 110, :blush),
      pot(:bottle, 380, 80, :sesame),
      pot(:cup, 380, 220, :blush),
      pot(:vase, 580, 130, :jade),
      pot(:teapot, 780, 80, :frost),
      pot(:bowl, 780, 220, :amber),
      pot(:urn, 980, 170, :sesame),
    ],
  },
}

const in_the_lee = Night {
  title: "In the Lee",
  advice: "Behind a large pot there's half the heat and no ash. Throw to one side to get round it.",
  supply: Pile { pine: 11, oak: 7 },
  load: Load {
    shelves: [bay(0), bay(1), bay(2), bay(3), bay(4)],
    pots: [
      pot(:teapot, 180, 200, :scarlet),
      pot(:cup, 380, 70, :sesame),
      pot(:jar, 380, 200, :amber),
      pot(:vase, 580, 80, :jade),
      pot(:bowl, 580, 210, :sesame),
      pot(:urn, 780, 110, :frost),
      pot(:cup, 980, 100, :blush),
      pot(:bottle, 980, 230, :frost),
    ],
  },
}

const tight_pack = Night {
  title: "Tight Pack",
  advice: "Pots stand in three of the lanes tonight. A stick that's thrown too hard will chip one.",
  supply: Pile { pine: 10, oak: 8 },
  load: Load {
    shelves: [
      bay(0, far: 200),
      dead_end(1, 200),
      bay(1, far: 170),
      dead_end(2, 190),
      bay(2, far: 170),
      bay(3),
      dead_end(4, 170),
      bay(4, far: 160),
    ],
    pots: [
      pot(:cup, 180, 120, :blush),
      pot(:vase, 280, 235, :jade),
      pot(:bowl, 380, 100, :amber),
      pot(:jar, 480, 232, :frost),
      pot(:bottle, 580, 90, :frost),
      pot(:teapot, 780, 80, :amber),
      pot(:cup, 770, 230, :sesame),
      pot(:urn, 880, 215, :sesame),
      pot(:bowl, 980, 100, :sesame),
    ],
  },
}

const great_firing = Night {
  title: "The Great Firing",
  advice: "Start at the foot of the hill. Whatever burns there reaches the shelves above it too.",
  supply: Pile { pine: 13, oak: 7 },
  load: Load {
    shelves: [bay(0), bay(1), bay(2, far: 180), dead_end(3, 200), bay(3, far: 190), bay(4)],
    pots: [
      pot(:bowl, 180, 70, :scarlet),
      pot(:urn, 180, 220, :blush),
      pot(:teapot, 380, 80, :amber),
      pot(:cup, 380, 225, :blush),
      pot(:jar, 580, 110, :sesame),
      pot(:vase, 680, 240, :frost),
      pot(:cup, 780, 70, :amber),
      pot(:bottle, 795, 160, :jade),
      pot(:bowl, 980, 70, :sesame),
      pot(:jar, 980, 220, :sesame),
    ],
  },
}

pub const season: List<Night> = [first_fire, falling_ash, in_the_lee, tight_pack, great_firing]

pub fn after(night: Night) -> Night? {
  position = try season.find_where(it => it.title == night.title)
  season.get(position + 1)
}
