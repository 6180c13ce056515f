import ./aim
import ./draft { Wood }
import ./firing { Firing }
import ./flight { Toss, fly }
import ./market
import ./stacking { Drop, after_checked_drops }

// For each night, the throws of one perfect firing.
pub const solutions: List<Solution> = [
  Solution {
    pine: [
      (80, 150), (80, 150), (80, 150), (280, 150), (480, 230), (680, 90), (680, 90), (680, 90),
      (880, 150),
    ],
    oak: [],
  },
  Solution {
    pine: [
      (100, 100), (110, 60), (250, 240), (260, 170), (490, 160), (670, 110), (670, 210), (710, 220),
      (900, 230),
    ],
    oak: [(280, 90), (450, 110), (510, 110)],
  },
  Solution {
    pine: [
      (70, 160), (100, 170), (110, 200), (300, 140), (460, 160), (490, 120), (710, 170), (850, 180),
      (880, 90),
    ],
    oak: [(260, 100), (270, 120), (310, 180), (470, 140), (650, 270), (680, 270)],
  },
  Solution {
    pine: [
      (70, 190), (90, 250), (100, 130), (250, 140), (450, 40), (660, 150), (690, 100), (690, 210),
      (690, 100),
    ],
    oak: [(50, 210), (90, 260), (270, 190), (280, 140), (300, 160), (690, 190)],
  },
  Solution {
    pine: [
      (90, 100), (100, 90), (100, 90), (110, 250), (280, 200), (280, 60), (470, 60), (490, 220),
      (660, 150), (670, 40), (670, 100), (860, 220), (870, 150),
    ],
    oak: [(80, 190), (310, 260), (500, 180), (510, 190), (910, 110)],
  },
]

pub data Solution { pine: List<(Int, Int)>, oak: List<(Int, Int)> }

fn throw_all(edit firing: Firing, wood: Wood, spots: [(Int, Int)]) {
  for (x, y) in spots {
    toss = Toss { port: x / 200, toward: Spot { x, y } }
    expect firing.throw(fly(wood, toss, firing.load).landing)
    firing.land()
  }
}

test "every order of every night can be filled, with at least two sticks to spare" {
  for i, night in season {
    var firing = Firing(night.load, night.supply)
    throw_all(edit firing, :pine, solutions[i].pine)
    throw_all(edit firing, :oak, solutions[i].oak)
    expect market.stars(firing) == 3
    expect firing.pile.pine + firing.pile.oak >= 2
  }
}

pub fn expect_sound_stacking(load: Load) {
  expect stacking.is_sound(load)
  for i, one in load.pots {
    expect load.shelves.any(shelf => shelf.covers(one.spot))
    for other in load.pots[..i] {
      gap = F64(one.spot.x - other.spot.x).hypot(F64(one.spot.y - other.spot.y))
      expect gap >= F64(one.form.radius + other.form.radius + 10)
    }
  }
}

test "every pot stands on a shelf, clear of the others" {
  for night in season { expect_sound_stacking(night.load) }
}

test "a beginner who works up the hill, throwing in line with each pot, fills the first night" {
  night = season[0]
  var firing = Firing(night.load, night.supply)
  for i, pot in night.load.pots {
    while not pot.order.heat.has(firing.records[i].heat) {
      throw_all(edit firing, :pine, [(pot.spot.x - 100, pot.spot.y)])
    }
  }

  expect market.stars(firing) == 3
}

test "a throw to the far end of a blocked lane chips the pot that stands there, and no other" {
  (night, x, pot) =
    each((tight_pack, 280, 1), (tight_pack, 480, 3), (tight_pack, 880, 7), (great_firing, 680, 5))

  expect fly(:pine, aim.straight_at(Spot { x, y: 290 }), night.load).landing.chipped == [pot]
}

pub type NightNumber = Int where 0 <= it < season.size
type UpToThousand = Int where 0 <= it <= 1000

test "on any night, any swing at any mark leaves the stick at rest, and never inside a wall" (
  number: NightNumber,
  x: UpToThousand,
  y: u8,
  hundredths: UpToThousand,
) {
  expect_to_rest(season[number].load, x, y, hundredths)
}

test "in any stack, any swing at any mark leaves the stick at rest, and never inside a wall" (
  number: NightNumber,
  drops: List<Drop>,
  x: UpToThousand,
  y: u8,
  hundredths: UpToThousand,
) {
  expect_to_rest(after_checked_drops(season[number].load, drops), x, y, hundredths)
}

fn expect_to_rest(load: Load, x: Int, y: u8, hundredths: Int) {
  mark = aim.mark_near(flight.Point { x: F64(x), y: F64(y) * 1.2 })
  thrown = fly(:oak, aim.swung_at(mark, F64(hundredths) / 100.0), load)
  floor = flight.ground(thrown.landing.stick.spot, load)
  expect floor <= 12.0 and thrown.path.last()?.z == some(floor)
  expect F64(thrown.path.size) / flight.steps_per_second < 3.0
}
