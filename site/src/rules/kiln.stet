// The kiln's plan, and what's stacked in it. Lengths are in centimeters.
import json { Json }
import ./finish { Order }

pub const length = 1080
pub const width = 300
pub const wall_thickness = 16
pub const sill_height = 12
pub const shelf_height = 10

// The ports are in the near wall. These are their middles, from the bottom of the hill to the top.
pub const ports = [80, 280, 480, 680, 880]
pub const port_half_width = 25

pub type Port = Int where 0 <= it < ports.size

// This is wide enough for the kiln and the yard around it.
pub type Coordinate = Int where -2000 <= it <= 2000

// A place on the ground. `x` runs uphill from the kiln's foot, and `y` runs away from the ports.
pub data Spot { x: Coordinate, y: Coordinate }
Spot is Json

pub fn Spot.is_in_kiln(self) -> Bool { 0 <= @x <= length and 0 <= @y <= width }

pub table Form | label: Str | radius: Int | height: Int | is_large: Bool {
  cup          | "Cup"      | 12          | 26          | false
  bowl         | "Tea bowl" | 18          | 22          | false
  bottle       | "Bottle"   | 14          | 42          | false
  teapot       | "Teapot"   | 17          | 30          | false
  vase         | "Vase"     | 15          | 44          | false
  jar          | "Big jar"  | 29          | 62          | true
  urn          | "Tall urn" | 25          | 72          | true
}

// A pot as it's set in the kiln, with the finish that its buyer has asked for.
pub data Pot { form: Form, spot: Spot, order: Order }

pub data Shelf { left: Coordinate, right: Coordinate, near: Coordinate, far: Coordinate }

pub fn Shelf.covers(self, spot: Spot) -> Bool {
  @left <= spot.x <= @right and @near <= spot.y <= @far
}

// Everything that's stacked in the kiln for one night. Nothing in it moves once a stick is thrown.
pub data Load { shelves: List<Shelf>, pots: List<Pot> }

pub fn Load.places(self) -> List<Spot> { @pots.map(pot => pot.spot) }

pub fn Load.with_pot_at(take self, moved: Int, spot: Spot) -> Load {
  claim result.shelves == @shelves and result.pots.size == @pots.size
  claim every i, pot in @pots {
    result.pots[i] == (if i == moved { Pot { ..pot, spot } } else { pot })
  }

  var load = self
  load.pots[moved].spot = spot
  load
}

pub fn Load.with_places_changed(self, one: Int, other: Int) -> Load {
  // Each goes to where the other stood, with its own form and order, and no third pot moves.
  claim result.shelves == @shelves and result.pots.size == @pots.size
  claim result.pots[one] == Pot { ..@pots[one], spot: @pots[other].spot }
  claim result.pots[other] == Pot { ..@pots[other], spot: @pots[one].spot }
  claim every i, pot in @pots { i == one or i == other or result.pots[i] == pot }

  @with_pot_at(one, @pots[other].spot).with_pot_at(other, @pots[one].spot)
}
