// Where each point of the kiln falls in the picture.
import ../rules/flight { Point, point_at }
import ../rules/kiln { Pot }
import ./ink { Pixel }

// `along` and `across` are how far the picture moves for a centimeter of x and of y, and `up` is
// the same for height. Pots and people always stand upright, at `scale`.
pub data Camera {
  width: F64,
  height: F64,
  origin: Pixel,
  along: Pixel,
  across: Pixel,
  up: F64,
  scale: F64,
  // How far down the picture the hill meets the sky, at its left edge and at its right.
  skyline: (F64, F64),
  moon: Pixel,
}

// The kiln from the yard, climbing to the right.
pub const side_on = Camera {
  width: 1280.0,
  height: 600.0,
  origin: Pixel { x: 92.0, y: 514.0 },
  along: Pixel { x: 0.925, y: -0.155 },
  across: Pixel { x: 0.36, y: -0.68 },
  up: 0.9,
  scale: 1.2,
  skyline: (290.0, 76.0),
  moon: Pixel { x: 600.0, y: 52.0 },
}

// The kiln from its foot, climbing up the screen, which suits a phone.
pub const end_on = Camera {
  width: 420.0,
  height: 600.0,
  origin: Pixel { x: 268.0, y: 556.0 },
  along: Pixel { x: 0.05, y: -0.41 },
  across: Pixel { x: -0.83, y: -0.03 },
  up: 0.3,
  scale: 0.74,
  skyline: (112.0, 104.0),
  moon: Pixel { x: 36.0, y: 34.0 },
}

// The style sheet gives the canvas one of these two shapes.
pub fn fitting(width: F64, height: F64) -> Camera {
  if height > width { end_on } else { side_on }
}

pub fn Camera.at(self, x: F64, y: F64, z: F64 = 0.0) -> Pixel {
  @origin + @along * x + @across * y - Pixel { y: z * @up }
}

// Whether this sees the sides of things that face downhill. If not, it sees those that face uphill.
pub fn Camera.looks_uphill(self) -> Bool { @across.x < 0.0 }

pub fn Camera.see(self, point: Point) -> Pixel { @at(point.x, point.y, z: point.z) }

pub fn Camera.foot_of(self, pot: Pot) -> Pixel {
  @see(point_at(pot.spot, z: F64(kiln.shelf_height)))
}

pub fn Camera.half_way_up(self, pot: Pot) -> Pixel {
  @foot_of(pot) - Pixel { y: F64(pot.form.height) / 2.0 * @scale }
}

// How far in front a pot is: the row of pixels that its foot is on, or that's this many centimeters
// below its foot. Rows are whole, so `below` only matters to pots that are within a pixel of level.
pub fn Camera.row_of(self, pot: Pot, below: F64 = 0.0) -> Int {
  (@foot_of(pot).y + below * @scale).to_int_clamped()
}

// The pots' positions in the load, from the back to the front. On one row, the lowest comes first.
pub fn Camera.back_to_front(self, pots: [Pot], below: F64 = 0.0) -> List<Int> {
  List.filled_by(pots.size, i => i).sorted_by(i => @row_of(pots[i], below: below))
}

// The point on the floor that shows at this pixel.
pub fn Camera.floor_under(self, pixel: Pixel) -> Point {
  offset = pixel - @origin
  area = @along.x * @across.y - @along.y * @across.x
  Point {
    x: (offset.x * @across.y - offset.y * @across.x) / area,
    y: (@along.x * offset.y - @along.y * offset.x) / area,
  }
}

// The corners of a level rectangle that reaches from `low` to `high`, at the height of `high`.
pub fn Camera.lid(self, low: Point, high: Point) -> List<Pixel> {
  [(low.x, low.y), (high.x, low.y), (high.x, high.y), (low.x, high.y)].map(
    ((x, y)) => @at(x, y, z: high.z)
  )
}
