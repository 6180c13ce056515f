// How the draft carries one stick's heat and ash up the kiln.
//
// Both travel in a plume that widens as it climbs. The heat is strongest at the stick, while the
// ash rides the flame for a while before it falls. A large pot shelters what's behind it.
import json { Json }
import ./kiln { Pot, Spot }

// The columns are the most that one stick can give to one pot.
pub table Wood | label: Str | heat: Int | ash: Int {
  pine         | "Pine"     | 40        | 9
  oak          | "Oak"      | 26        | 26
}

Wood is Json

pub fn Wood.other(self) -> Wood {
  if self == :pine { :oak } else { :pine }
}

pub data Stick { wood: Wood, spot: Spot }
pub data Dose { heat: Int = 0, ash: Int = 0 }

pub const heat_range = 460
pub const ash_range = 620
const thickest_ash_at = 240

// What a burning stick sends to a spot, in a kiln that holds these pots.
pub fn dose(stick: Stick, spot: Spot, pots: [Pot]) -> Dose {
  claim 0 <= result.heat <= stick.wood.heat and 0 <= result.ash <= stick.wood.ash

  // Nothing travels downhill, or comes in from the yard.
  claim if spot.x <= stick.spot.x or not stick.spot.is_in_kiln() { result == Dose {} }

  // Behind a large pot, there's half the heat and no ash.
  spec in_open = open_dose(stick, spot)
  claim if is_sheltered(spot, stick.spot, pots) {
    result == Dose { heat: in_open.heat / 2, ash: 0 }
  } else {
    result == in_open
  }

  open = open_dose(stick, spot)
  if open == Dose {} or not is_sheltered(spot, stick.spot, pots) { return open }
  Dose { heat: open.heat / 2, ash: 0 }
}

fn open_dose(stick: Stick, spot: Spot) -> Dose {
  claim 0 <= result.heat <= stick.wood.heat and 0 <= result.ash <= stick.wood.ash
  claim if spot.x <= stick.spot.x or not stick.spot.is_in_kiln() { result == Dose {} }

  climb = spot.x - stick.spot.x
  if climb <= 0 or not stick.spot.is_in_kiln() { return Dose {} }
  across = percent_across(climb, spot.y - stick.spot.y)
  Dose {
    heat: scaled(stick.wood.heat, heat_percent(climb), across),
    ash: scaled(stick.wood.ash, ash_percent(climb), across),
  }
}

type Percent = Int where 0 <= it <= 100

fn scaled(amount: Int, along: Percent, across: Percent) -> Int {
  require 0 <= amount <= 100
  claim 0 <= result <= amount

  (amount * along * across + 5000) / 10_000
}

fn heat_percent(climb: Int) -> Percent { 100 * max(heat_range - climb, 0) / heat_range }

fn ash_percent(climb: Int) -> Percent {
  if climb < thickest_ash_at { return 100 * climb / thickest_ash_at }
  100 * max(ash_range - climb, 0) / (ash_range - thickest_ash_at)
}

// How far the plume spreads to each side of the stick, once it has climbed this far.
pub fn spread(climb: Int) -> Int { 70 + climb / 5 }

fn percent_across(climb: Int, offset: Int) -> Percent {
  edge = spread(climb)
  if offset.abs() >= edge { return 0 }
  100 - 100 * offset * offset / (edge * edge)
}

// Whether a large pot stands on the straight line from the fire to the spot.
pub fn is_sheltered(spot: Spot, fire: Spot, pots: [Pot]) -> Bool {
  pots.any(pot => pot.form.is_large and stands_between(pot, fire, spot))
}

fn stands_between(pot: Pot, fire: Spot, spot: Spot) -> Bool {
  if not (fire.x < pot.spot.x < spot.x) { return false }
  (run, rise) = (spot.x - fire.x, spot.y - fire.y)
  (pot_run, pot_rise) = (pot.spot.x - fire.x, pot.spot.y - fire.y)
  length_squared = run * run + rise * rise

  // How far the pot is along the line, and how far to one side, each times the line's length.
  along = run * pot_run + rise * pot_rise
  aside = run * pot_rise - rise * pot_run
  0 < along < length_squared and aside * aside <= pot.form.radius * pot.form.radius * length_squared
}
