import ./kiln { Spot }

// A cup, and a second one 140 further up the same line.
const two_cups = Load {
  shelves: [],
  pots: [
    Pot { form: :cup, spot: Spot { x: 200, y: 150 }, order: :scarlet },
    Pot { form: :cup, spot: Spot { x: 340, y: 150 }, order: :amber },
  ],
}

fn at(wood: Wood, x: Int, y: Int, chipped: List<Int> = []) -> Landing {
  Landing { stick: Stick { wood, spot: Spot { x, y } }, chipped }
}

fn stoke(edit firing: Firing, landing: Landing) {
  expect firing.throw(landing)
  firing.land()
}

test "a stick gives nothing until it lands, and nothing more if it's landed again" {
  var firing = Firing(two_cups, Pile { pine: 2, oak: 0 })
  expect firing.throw(at(:pine, 100, 150))
  expect firing.records == [Record {}, Record {}] and firing.pile.pine == 1
  firing.land()
  firing.land()
  expect firing.records == [Record { heat: 31, ash: 4 }, Record { heat: 19, ash: 9 }]
  expect firing.burnt.size == 1
}

test "a throw is refused while a stick is in the air, and when that wood has run out" {
  var firing = Firing(two_cups, Pile { pine: 1, oak: 1 })
  expect firing.throw(at(:pine, 100, 150))
  expect not firing.throw(at(:oak, 100, 150))
  firing.land()
  expect not firing.throw(at(:pine, 100, 150))
  expect firing.throw(at(:oak, 100, 150)) and not firing.is_burnt_out()
  firing.land()
  expect firing.is_burnt_out()
}

test "a stick in the yard burns too, and warms nothing" {
  var firing = Firing(two_cups, Pile { pine: 1, oak: 0 })
  stoke(edit firing, at(:pine, 100, -30))
  expect firing.is_burnt_out() and firing.records == [Record {}, Record {}]
}

test "a chip lasts, and doesn't change the finish" {
  var firing = Firing(two_cups, Pile { pine: 3, oak: 0 })
  stoke(edit firing, at(:pine, 100, 150, chipped: [0]))
  for _ in 0..2 { stoke(edit firing, at(:pine, 100, 150)) }
  expect firing.records.map(it => it.is_chipped) == [true, false]
  expect firing.records.map(it => it.finish()) == [:scarlet, :sesame]
}

test "an overheated pot isn't saved by ash, or by being left alone" {
  var firing = Firing(two_cups, Pile { pine: 5, oak: 1 })
  for _ in 0..4 { stoke(edit firing, at(:pine, 100, 150)) }
  expect firing.records[0].finish() == :slumped
  stoke(edit firing, at(:oak, 10, 150))
  stoke(edit firing, at(:pine, 900, 150))
  expect firing.records[0].finish() == :slumped
}

test "the order of the throws makes no difference" (throws: List<(Wood, u8, u8)>) {
  supply = Pile { pine: throws.size, oak: throws.size }
  var forward = Firing(two_cups, supply), backward = Firing(two_cups, supply)
  for (wood, x, y) in throws { stoke(edit forward, at(wood, x, y)) }
  for (wood, x, y) in throws.reversed() { stoke(edit backward, at(wood, x, y)) }
  expect forward.records == backward.records
}
