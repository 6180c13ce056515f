import ./nights { NightNumber }

const first_fire = nights.season[0].load

// Pots go by their numbers here, as they do on the page.
fn drop(load: Load, number: Int, x: Int, y: Int) -> Fit { fit(load, number - 1, Spot { x, y }) }
fn stands(x: Int, y: Int) -> Fit { :stands(Spot { x, y }) }
fn too_close_to(number: Int) -> Fit { :refused(:too_close(number - 1)) }
fn changes_with(number: Int) -> Fit { :changes_places(number - 1) }
fn too_wide(number: Int, other: Int) -> Fit { :refused(:too_wide(number - 1, other - 1)) }

// First Fire with these pots at these places, whether or not they may stand there.
fn first_fire_with(places: [(Int, Int, Int)]) -> Load {
  var load = first_fire
  for (number, x, y) in places { load.pots[number - 1].spot = Spot { x, y } }
  load
}

test "a pot's middle has to be over a shelf, edges included, and it slides in from there" {
  for (x, y) in [(280, 150), (134, 240), (226, 240), (180, 29), (180, 276)] {
    expect drop(first_fire, 5, x, y) == :refused(:off_shelf)
  }

  expect drop(first_fire, 5, 140, 270) == stands(164, 246)
  expect drop(first_fire, 5, 135, 30) == stands(164, 59)
  expect drop(first_fire, 5, 225, 275) == stands(196, 246)
  expect drop(first_fire, 5, 170, 275) == stands(170, 246)
}

test "rims have to be 10 centimeters apart after the slide, and the lowest number is named" {
  expect drop(first_fire, 4, 380, 112) == too_close_to(2)
  expect drop(first_fire, 4, 380, 111) == stands(380, 111)

  // The bottle is 45 from the shelf's edge, but the vase slides 15 toward it.
  expect drop(first_fire, 4, 335, 150) == too_close_to(2)
  expect drop(first_fire_with([(1, 380, 220)]), 4, 380, 184) == too_close_to(1)
  expect drop(first_fire, 2, 381, 150) == stands(381, 150)
}

test "a shelf with three other pots is full, even where the pot would be too close as well" {
  load = first_fire_with([(4, 380, 111), (3, 380, 230)])
  expect drop(load, 1, 380, 50) == :refused(:shelf_full)
  expect drop(load, 1, 380, 181) == :refused(:shelf_full)
  expect drop(load, 3, 390, 240) == stands(390, 240)
}

test "a stack isn't sound with a pot over an edge, a fourth on a shelf, or two too close" {
  expect is_sound(first_fire_with([(5, 164, 246), (4, 380, 111), (3, 380, 230)]))
  expect not is_sound(first_fire_with([(5, 163, 246)]))
  expect not is_sound(first_fire_with([(5, 164, 247)]))
  expect not is_sound(first_fire_with([(4, 380, 112)]))
  expect not is_sound(first_fire_with([(4, 380, 111), (3, 380, 230), (1, 380, 50)]))
}

fn number_under(load: Load, number: Int, x: Int, y: Int) -> Int? {
  pot_under(load, number - 1, Spot { x, y }).map(it => it + 1)
}

test "a pot is on another if they overlap before any sliding, and its middle is over a shelf" {
  expect number_under(first_fire, 4, 380, 121) is none
  expect number_under(first_fire, 4, 380, 122) == some(2)
  expect number_under(first_fire, 4, 400, 171) is none  // They touch here too, on the slant.
  expect number_under(first_fire, 4, 400, 170) == some(2)
  expect number_under(first_fire, 3, 934, 150) is none
  expect number_under(first_fire, 3, 935, 150) == some(5)
  expect number_under(first_fire, 2, 380, 150) is none

  // The jar would only overlap the bottle once it had slid in.
  expect number_under(first_fire, 5, 335, 150) is none
}

test "of several pots that it's on, the nearest is taken, and on a tie the lowest number" {
  load = first_fire_with([(4, 380, 90), (3, 380, 210)])
  for (y, under) in [(119, 4), (120, 2), (121, 2), (179, 2), (180, 2), (181, 3)] {
    expect number_under(load, 5, 380, y) == some(under)
  }

  // The teapot's middle is nearer than the jar's, but the vase only overlaps the jar.
  expect number_under(first_fire_with([(1, 980, 75)]), 4, 980, 110) == some(5)
}

test "a pot changes places with the one that it's on, even on the same shelf or a full one" {
  expect drop(first_fire_with([(1, 380, 200)]), 4, 380, 170) == changes_with(2)
  load = first_fire_with([(4, 380, 90), (3, 380, 210)])
  expect drop(load, 1, 380, 150) == changes_with(2)
  expect drop(load, 3, 380, 90) == changes_with(4)
}

test "two pots don't change places if either would be over an edge, or too close to a third" {
  // The jar needs 29 centimeters to the edge, and 53 to the bottle.
  for (x, y, is_room) in [
    (164, 246, true), (163, 246, false), (380, 203, true), (380, 202, false),
  ] {
    load = first_fire_with([(1, x, y)])
    expect drop(load, 5, x, y) == (if is_room { changes_with(1) } else { too_wide(5, 1) })
    expect drop(load, 1, 980, 150) == (if is_room { changes_with(5) } else { too_wide(5, 1) })
  }

  // In the bottle's place, the teapot would be 7 centimeters from the vase.
  expect drop(first_fire_with([(4, 380, 111), (3, 380, 230)]), 1, 380, 150) == too_wide(1, 2)

  // The jar is on the vase as well, and would fit in its place.
  load = first_fire_with([(1, 180, 50), (4, 180, 110)])
  expect drop(load, 5, 180, 79) == too_wide(5, 1) and drop(load, 5, 180, 81) == changes_with(4)
}

// The slow model starts here. It repeats the rules in its own way on purpose, so that one slip
// can't change both it and the code.
fn apart(one: Spot, other: Spot) -> F64 {
  F64((one.x - other.x).pow(2) + (one.y - other.y).pow(2)).sqrt()
}

fn slow_under(load: Load, moved: Int, spot: Spot) -> Int? {
  var under: Int? = none, least = 1000.0
  for i, pot in load.pots {
    distance = apart(spot, pot.spot)
    gap = distance - F64(pot.form.radius + load.pots[moved].form.radius)
    if i != moved and gap < 0.0 and distance < least { (under, least) = (i, distance) }
  }

  under
}

// Each of the two has to be able to stand just where the other did, once that one has gone.
fn slow_change(load: Load, moved: Int, under: Int) -> Fit {
  for (pot, other) in [(moved, under), (under, moved)] {
    var cleared = load
    cleared.pots[other].spot = load.pots[pot].spot
    place = load.pots[other].spot
    if slow_steps(cleared, pot, place) != :stands(place) { return :refused(:too_wide(pot, other)) }
  }

  :changes_places(under)
}

fn slow_fit(load: Load, moved: Int, spot: Spot) -> Fit {
  found = slow_steps(load, moved, spot)
  if found == :refused(:off_shelf) { return found }
  slow_change(load, moved, slow_under(load, moved, spot) else return found)
}

// README.md's four steps for a pot that's let go, with a ruler, and a slide of one centimeter at a
// time.
fn slow_steps(load: Load, moved: Int, spot: Spot) -> Fit {
  [shelf] = load.shelves.filter(it => {
    it.left <= spot.x <= it.right and it.near <= spot.y <= it.far
  }) else return :refused(:off_shelf)

  var others = load.pots
  radius = others.remove(moved).form.radius
  if others.count(it => shelf.covers(it.spot)) == 3 { return :refused(:shelf_full) }
  var at = spot
  while at.x - radius < shelf.left { at.x += 1 }
  while at.x + radius > shelf.right { at.x -= 1 }
  while at.y - radius < shelf.near { at.y += 1 }
  while at.y + radius > shelf.far { at.y -= 1 }
  for i, other in load.pots {
    if i != moved and apart(at, other.spot) - F64(radius + other.form.radius) < 10.0 {
      return :refused(:too_close(i))
    }
  }

  :stands(at)
}

// A pot is let go somewhere in the lower half of the kiln, so that the shelves there get crowded.
pub data Drop { pot: u8, x: u8, y: u8 }

pub fn Drop.spot(self) -> Spot { Spot { x: 130 + Int(@x) * 3 / 2, y: 25 + Int(@y) } }

// The load after these drops. The test fails unless each goes just as the slow model says.
pub fn after_checked_drops(own: Load, drops: [Drop]) -> Load {
  var load = own
  for it in drops {
    moved = Int(it.pot) % load.pots.size
    found = fit(load, moved, it.spot())
    expect found == slow_fit(load, moved, it.spot())
    if found is :stands(spot) { load.pots[moved].spot = spot }
    if found is :changes_places(other) { load = load.with_places_changed(moved, other) }
  }

  load
}

test "any drops go as the rules say, and leave a sound stack" (
  number: NightNumber,
  drops: List<Drop>,
) {
  load = after_checked_drops(nights.season[number].load, drops)
  expect is_sound(load)
  nights.expect_sound_stacking(load)
}

test "in any stack, dropping each pot on each of the others goes as the rules say" (
  number: NightNumber,
  drops: List<Drop>,
) {
  load = after_checked_drops(nights.season[number].load, drops)
  for moved in 0..load.pots.size {
    for spot in load.places() { expect fit(load, moved, spot) == slow_fit(load, moved, spot) }
  }
}

test "shade is as wide as a large pot and 500 centimeters long, edges included" {
  pots = first_fire_with([(5, 180, 150), (1, 180, 60)]).pots
  for (x, y) in [(380, 150), (680, 121), (680, 179)] {
    expect pot_shading(pots, Spot { x, y }) == some(4)
  }

  // The last two are the jar's own place, and one that's behind only the teapot.
  for (x, y) in [(681, 150), (380, 120), (380, 180), (170, 150), (180, 150), (380, 60)] {
    expect pot_shading(pots, Spot { x, y }) is none
  }
}

test "of two pots that shade a place, the one that's further uphill is named" {
  (lower, upper) = each((1, 4), (4, 1))
  load = nights.season[4].load
    .with_pot_at(lower, Spot { x: 180, y: 150 })
    .with_pot_at(upper, Spot { x: 380, y: 140 })
  expect pot_shading(load.pots, Spot { x: 580, y: 150 }) == some(upper)
  expect pot_shading(load.pots, Spot { x: 580, y: 170 }) == some(if upper == 4 { 1 } else { 4 })
}
