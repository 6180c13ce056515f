import ./draft { Stick }
import ./firing { Landing, Pile }
import ./kiln { Load, Pot, Spot }

test "a pot fetches 10 as ordered, 4 in another finish, and half of that if it's chipped" {
  expect price(Record { heat: 80, ash: 30 }, :amber) == 10
  expect price(Record { heat: 80, ash: 30, is_chipped: true }, :amber) == 5
  expect price(Record { heat: 80, ash: 30 }, :jade) == 4
  expect price(Record { heat: 80, ash: 30, is_chipped: true }, :jade) == 2
  expect price(Record { heat: 39, ash: 30 }, :sesame) == 0
  expect price(Record { heat: 100, ash: 30 }, :amber) == 0
}

// Ten cups, of which two pine sticks turn the first `warm` to Peach blush, and miss the rest.
fn fired(warm: Int, chipped: List<Int> = []) -> Firing {
  pots = List.filled_by(10, i => {
    Pot { form: :cup, spot: Spot { x: if i < warm { 200 } else { 900 }, y: 150 }, order: :blush }
  })

  var firing = Firing(Load { shelves: [], pots }, Pile { pine: 2, oak: 0 })
  for _ in 0..2 {
    stick = Stick { wood: :pine, spot: Spot { x: 100, y: 150 } }
    expect firing.throw(Landing { stick, chipped })
    firing.land()
  }

  firing
}

test "the stars come at 40%, 70% and all of the takings" {
  expect [0, 3, 4, 6, 7, 9, 10].map(warm => stars(fired(warm))) == [0, 0, 1, 1, 2, 2, 3]
}

test "one chip costs the third star" {
  firing = fired(10, chipped: [3])
  expect takings(firing) == 95 and full_takings(firing) == 100 and stars(firing) == 2
}

test "a pot's progress says what it still needs, or what it has had too much of" {
  expect progress(Record {}, :sesame) == :wants_both
  expect progress(Record {}, :blush) == :wants_heat
  expect progress(Record { heat: 40, ash: 19 }, :sesame) == :wants_ash
  expect progress(Record { heat: 69, ash: 20 }, :sesame) == :ready
  expect progress(Record { heat: 70, ash: 20 }, :sesame) == :too_hot
  expect progress(Record { heat: 10, ash: 50 }, :sesame) == :too_ashy
  expect progress(Record { heat: 100, ash: 50 }, :jade) == :overheated
}
