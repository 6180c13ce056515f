// Turns the place that the player points at, and how long they've held on, into a throw.
import ./flight { Point, Toss, stoker_y }
import ./kiln { Port, Spot }

// The swing goes from a throw that falls in the yard to one that hits the far wall, and back.
const weakest_y = -50.0
const strongest_y = 340.0
const seconds_per_swing = 1.5
const widest_sway = 26.0

// How far down and up the kiln the mark can go.
const lowest_x = 10
const highest_x = 990

// The nearest place to this point that can be aimed at.
pub fn mark_near(point: Point) -> Spot {
  Point { x: point.x.clamp(F64(lowest_x), F64(highest_x)), y: point.y.clamp(20.0, 290.0) }.spot()
}

pub fn port_for(mark: Spot) -> Port {
  claim every middle in kiln.ports {
    (kiln.ports[result] - mark.x).abs() <= (middle - mark.x).abs()
  }

  ((mark.x - kiln.ports[0] + 100) / 200).clamp(0, kiln.ports.size - 1)
}

// Moves the mark to the same place in the lane above or below, or as near to that as it can go.
pub fn in_next_lane(mark: Spot, is_uphill: Bool) -> Spot {
  // The stoker changes ports whenever there's another one that way.
  spec wanted = port_for(mark) + (if is_uphill { 1 } else { -1 })
  claim if 0 <= wanted < kiln.ports.size { port_for(result) == wanted } else { result == mark }
  claim result.y == mark.y

  port = port_for(mark)
  middle = kiln.ports.get(if is_uphill { port + 1 } else { port - 1 }) else return mark
  offset = (mark.x - kiln.ports[port]).clamp(-100, 99)
  Spot { ..mark, x: (middle + offset).clamp(lowest_x, highest_x) }
}

pub fn straight_at(mark: Spot) -> Toss { Toss { port: port_for(mark), toward: mark } }

// The throw that's made by letting go after this long. The first swing passes right over the mark.
// After that the arm tires, and sways from side to side.
pub fn swung_at(mark: Spot, seconds: F64) -> Toss {
  port = port_for(mark)
  strength = 1.0 - ((seconds / seconds_per_swing).floor_mod(2.0) - 1.0).abs()
  y = weakest_y + strength * (strongest_y - weakest_y)
  slant = F64(mark.x - kiln.ports[port]) / F64(mark.y - stoker_y)
  sway = ((seconds - seconds_per_swing) * 6.0).clamp(0.0, widest_sway) * (seconds * 3.1).sin()
  x = F64(kiln.ports[port]) + slant * (y - F64(stoker_y)) + sway
  Toss { port, toward: Point { x, y }.spot() }
}
