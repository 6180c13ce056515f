import ../rules/flight { Toss, fly }
import ../rules/kiln { Load, Pot, Shelf, Spot }

const jar_in_lane = Load {
  shelves: [Shelf { left: 30, right: 130, near: 160, far: 240 }],
  pots: [Pot { form: :jar, spot: Spot { x: 80, y: 200 }, order: :amber }],
}

fn heard(x: Int, y: Int) -> List<Cue> {
  of_throw(fly(:pine, Toss { port: 0, toward: Spot { x, y } }, jar_in_lane))
}

test "a clean throw, a chipped pot and a miss each sound different" {
  expect heard(80, 100).map(it => it.noise) == [:whoosh, :roar]
  expect heard(80, 280).map(it => it.noise) == [:whoosh, :chip, :roar]
  expect heard(170, 100).map(it => it.noise) == [:whoosh, :knock, :crackle]
}

test "the fire is heard when the stick stops, most of a second after it's thrown" {
  [whoosh, roar] = heard(80, 100) else panic("There should be two cues.")
  expect whoosh.delay == 0.0 and 0.8 < roar.delay < 1.1
}

test "dawn rings once, and once more for each star" {
  expect of_dawn(0).size == 1 and of_dawn(3).map(it => it.delay) == [0.0, 0.25, 0.5, 0.75]
}
