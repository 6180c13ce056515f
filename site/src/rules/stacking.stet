// Where a pot may stand, and what becomes of one that's let go somewhere.
import ./kiln { Form, Load, Pot, Shelf, Spot }

const most_on_a_shelf = 3

// The least gap between two pots' rims.
const clearance = 10

pub const shade_length = 500

// Whether every pot stands wholly on a shelf, three at most to each, and clear of the others.
pub fn is_sound(load: Load) -> Bool {
  claim result == (has_sound_shelves(load.shelves) and is_well_stacked(load))

  has_sound_shelves(load.shelves)
    and load.pots.all(pot => load.shelves.any(shelf => slid_onto(shelf, pot) == pot.spot))
    and load.shelves.all(shelf => load.pots.count(pot => shelf.covers(pot.spot)) <= most_on_a_shelf)
    and every_pair(load.pots, (one, other) => not is_too_close(one, other))
}

// The rule for a stack, as README.md gives it. This and the other spec functions here have their
// own figures and sums on purpose, so that a slip in the code doesn't change what it's checked
// against.
pub spec fn is_well_stacked(load: Load) -> Bool {
  (every pot in load.pots {
    any shelf in load.shelves { is_wholly_on(shelf, pot) }
  })
    and (every shelf in load.shelves { load.pots.count(pot => shelf.covers(pot.spot)) <= 3 })
    and every i, one in load.pots {
      every j, other in load.pots { i == j or are_clear(one, other) }
    }
}

spec fn is_wholly_on(shelf: Shelf, pot: Pot) -> Bool {
  shelf.left + pot.form.radius <= pot.spot.x <= shelf.right - pot.form.radius
    and shelf.near + pot.form.radius <= pot.spot.y <= shelf.far - pot.form.radius
}

spec fn are_clear(one: Pot, other: Pot) -> Bool {
  (along, across) = (one.spot.x - other.spot.x, one.spot.y - other.spot.y)
  least = one.form.radius + 10 + other.form.radius
  along * along + across * across >= least * least
}

// Any pot fits on any shelf, and no place is on two shelves.
fn has_sound_shelves(shelves: [Shelf]) -> Bool {
  widest = 2 * Form.jar.radius
  shelves.all(it => it.right - it.left >= widest and it.far - it.near >= widest)
    and every_pair(shelves, (one, other) => {
      one.right < other.left
        or other.right < one.left
        or one.far < other.near
        or other.far < one.near
    })
}

fn every_pair<T>(items: [T], holds: fn(T, T) -> Bool) -> Bool {
  for i, item in items {
    if not items[..i].all(earlier => holds(earlier, item)) { return false }
  }

  true
}

// The nearest place at which this pot would be wholly on the shelf.
fn slid_onto(shelf: Shelf, pot: Pot) -> Spot {
  claim is_wholly_on(shelf, Pot { ..pot, spot: result })
  claim every place: Spot {
    if is_wholly_on(shelf, Pot { ..pot, spot: place }) {
      (result.x - pot.spot.x).abs() <= (place.x - pot.spot.x).abs()
        and (result.y - pot.spot.y).abs() <= (place.y - pot.spot.y).abs()
    }
  }

  radius = pot.form.radius
  Spot {
    x: pot.spot.x.clamp(shelf.left + radius, shelf.right - radius),
    y: pot.spot.y.clamp(shelf.near + radius, shelf.far - radius),
  }
}

fn is_too_close(one: Pot, other: Pot) -> Bool {
  claim result == not are_clear(one, other)

  (along, across) = (one.spot.x - other.spot.x, one.spot.y - other.spot.y)
  reach = one.form.radius + other.form.radius + clearance
  along * along + across * across < reach * reach
}

// Whether these are the same shelves and the same pots, in the same order, wherever they stand.
pub spec fn has_same_pots(load: Load, own: Load) -> Bool {
  load.shelves == own.shelves and load.pots.size == own.pots.size and every i, pot in own.pots {
    load.pots[i].form == pot.form and load.pots[i].order == pot.order
  }
}

// This load with its pots at these places, or none if that would break the rule.
pub fn restacked(own: Load, places: [Spot]) -> Load? {
  claim if result is some(load) {
    is_sound(load) and has_same_pots(load, own) and load.places() == places
  }

  if places.size != own.pots.size { return none }
  load = Load {
    ..own,
    pots: List.filled_by(places.size, i => Pot { ..own.pots[i], spot: places[i] }),
  }

  if is_sound(load) { load } else { none }
}

// These name pots by their positions in the load. `too_wide` is for two that can't change places.
pub type Refusal = off_shelf | shelf_full | too_close(pot: Int) | too_wide(pot: Int, other: Int)
pub type Fit = stands(Spot) | changes_places(other: Int) | refused(Refusal)

// What becomes of the pot that has this position in the load, if it's let go with its middle here.
pub fn fit(load: Load, moved: Int, spot: Spot) -> Fit {
  require 0 <= moved < load.pots.size

  // It changes places with the pot that it's on, just if the stack would still be sound.
  claim match pot_under(load, moved, spot) {
    none => result == fit_alone(load, moved, spot)
    some(other) if is_sound(load.with_places_changed(moved, other)) =>
      result == :changes_places(other)
    some(other) =>
      result == :refused(:too_wide(moved, other)) or result == :refused(:too_wide(other, moved))
  }

  // The pot that's said to be too wide is the wider, so two of the same width are never refused.
  claim if is_sound(load) and result is :refused(:too_wide(wide, narrow)) {
    load.pots[wide].form.radius > load.pots[narrow].form.radius
  }

  other = pot_under(load, moved, spot) else return fit_alone(load, moved, spot)
  proof same_widths_change_places(load, moved, other)
  if is_sound(load.with_places_changed(moved, other)) { return :changes_places(other) }
  is_wider = load.pots[moved].form.radius > load.pots[other].form.radius
  :refused(if is_wider { :too_wide(moved, other) } else { :too_wide(other, moved) })
}

// The same places are taken by pots of the same widths, so the stack is as sound as it was.
proof fn same_widths_change_places(load: Load, one: Int, other: Int) {
  require 0 <= one < load.pots.size and 0 <= other < load.pots.size and one != other
  claim if is_sound(load) and load.pots[one].form.radius == load.pots[other].form.radius {
    is_sound(load.with_places_changed(one, other))
  }

  if not is_sound(load) or load.pots[one].form.radius != load.pots[other].form.radius { return }
  changed = load.with_places_changed(one, other)

  prove every shelf in load.shelves {
    changed.pots.count(pot => shelf.covers(pot.spot))
      == load.pots.count(pot => shelf.covers(pot.spot))
  }

  prove every i, a in changed.pots {
    every j, b in changed.pots { i == j or are_clear(a, b) }
  }
}

// What becomes of one that's on no other pot.
fn fit_alone(load: Load, moved: Int, spot: Spot) -> Fit {
  require 0 <= moved < load.pots.size

  // The four steps, in order. No place is on two shelves.
  spec carried = Pot { ..load.pots[moved], spot }
  claim (result == :refused(:off_shelf)) == every shelf in load.shelves { not shelf.covers(spot) }
  claim every shelf in load.shelves {
    if has_sound_shelves(load.shelves) and shelf.covers(spot) {
      follows_the_steps(
        load,
        moved,
        shelf,
        Pot { ..carried, spot: slid_onto(shelf, carried) },
        result,
      )
    }
  }

  // Wherever it's said to stand, the stack is still sound.
  claim if is_sound(load) and result is :stands(place) { is_sound(load.with_pot_at(moved, place)) }

  shelf = load.shelves.first_where(it => it.covers(spot)) else return :refused(:off_shelf)
  pot = load.pots[moved]
  itself = if shelf.covers(pot.spot) { 1 } else { 0 }
  if load.pots.count(it => shelf.covers(it.spot)) - itself >= most_on_a_shelf {
    return :refused(:shelf_full)
  }

  slid = Pot { ..pot, spot: slid_onto(shelf, Pot { ..pot, spot }) }
  for i, other in load.pots {
    if i != moved and is_too_close(slid, other) { return :refused(:too_close(i)) }
  }

  :stands(slid.spot)
}

spec fn follows_the_steps(load: Load, moved: Int, shelf: Shelf, slid: Pot, found: Fit) -> Bool {
  others = load.pots[..moved] + load.pots[moved + 1..]
  is_full = others.count(pot => shelf.covers(pot.spot)) >= 3
  match found {
    :refused(:off_shelf) | :refused(:too_wide(_, _)) | :changes_places(_) => false
    :refused(:shelf_full) => is_full
    :refused(:too_close(named)) => not is_full
      and 0 <= named < load.pots.size
      and named != moved
      and not are_clear(slid, load.pots[named])
      and every i in 0..named { i == moved or are_clear(slid, load.pots[i]) }
    :stands(place) => not is_full
      and place == slid.spot
      and every i, other in load.pots { i == moved or are_clear(slid, other) }
  }
}

// The position in the load of the pot that the moved one would be on, with its middle here.
pub fn pot_under(load: Load, moved: Int, spot: Spot) -> Int? {
  require 0 <= moved < load.pots.size

  // Of the pots that it's on, it's the nearest, and on a tie the lowest.
  claim (result is none) == every i in 0..load.pots.size { not is_on(load, moved, spot, i) }
  claim if result is some(found) {
    0 <= found < load.pots.size and is_on(load, moved, spot, found) and every i, pot in load.pots {
      if is_on(load, moved, spot, i) {
        (apart_squared(spot, load.pots[found].spot), found) <= (apart_squared(spot, pot.spot), i)
      }
    }
  }

  if not load.shelves.any(it => it.covers(spot)) { return none }
  distances = load.pots.map(it => (it.spot.x - spot.x).pow(2) + (it.spot.y - spot.y).pow(2))
  radius = load.pots[moved].form.radius
  List
    .filled_by(load.pots.size, i => i)
    .filter(i => i != moved and distances[i] < (radius + load.pots[i].form.radius).pow(2))
    .min_by(i => (distances[i], i))
}

// Its middle is over a shelf, and the two overlap. Rims that only touch don't.
spec fn is_on(load: Load, moved: Int, spot: Spot, other: Int) -> Bool {
  touching = load.pots[moved].form.radius + load.pots[other].form.radius
  other != moved
    and (any shelf in load.shelves { shelf.covers(spot) })
    and apart_squared(spot, load.pots[other].spot) < touching * touching
}

spec fn apart_squared(one: Spot, other: Spot) -> Int {
  (one.x - other.x) * (one.x - other.x) + (one.y - other.y) * (one.y - other.y)
}

// Whether this place is straight uphill of a large pot, and near enough to be shaded while
// stacking.
fn shades(pot: Pot, spot: Spot) -> Bool {
  pot.form.is_large
    and 0 < spot.x - pot.spot.x <= shade_length
    and (spot.y - pot.spot.y).abs() <= pot.form.radius
}

// The position in the load of the pot that shades this place, or of the furthest uphill that does.
pub fn pot_shading(pots: [Pot], spot: Spot) -> Int? {
  claim (result is none) == every pot in pots { not shades(pot, spot) }
  claim if result is some(found) {
    0 <= found < pots.size
      and shades(pots[found], spot)
      and every pot in pots { not shades(pot, spot) or pot.spot.x <= pots[found].spot.x }
  }

  List.filled_by(pots.size, i => i).filter(i => shades(pots[i], spot)).max_by(i => pots[i].spot.x)
}
