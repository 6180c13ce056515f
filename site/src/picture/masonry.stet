// The kiln itself, with its roof and most of its near wall cut away.
import browser
import ../rules/flight { Point }
import ../rules/kiln { Shelf }
import ./camera { Camera }
import ./ink { Color, Pen, Pixel, noise, polygon, rgb }

const length = F64(kiln.length)
const width = F64(kiln.width)
const thickness = F64(kiln.wall_thickness)
pub const brick = rgb(0x7a4a36)
const cut_height = 20.0
const port_height = 74.0

// The far wall and the floor.
pub fn draw_back(pen: Pen, camera: Camera) {
  draw_far_wall(pen, camera)
  draw_floor(pen, camera)
}

// The near wall and its ports, which are in front of the pots.
pub fn draw_front(pen: Pen, camera: Camera) {
  var pieces = near_wall()
  if camera.looks_uphill() { pieces.reverse() }
  for piece in pieces { draw_wall(pen, camera, piece) }
  for middle in kiln.ports {
    reach = F64(kiln.port_half_width) + 14.0
    low = Point { x: F64(middle) - reach, y: -thickness, z: port_height }
    draw_block(
      pen,
      camera,
      low,
      Point { x: F64(middle) + reach, z: port_height + 8.0 },
      rgb(0x96705a),
    )
  }
}

data Piece { left: F64, right: F64, top: F64 }

// What's left of the near wall, going uphill. It steps up to a pier on each side of a port.
fn near_wall() -> List<Piece> {
  var pieces = List<Piece>(), start = 0.0
  for middle in kiln.ports {
    (left, right) = (F64(middle - kiln.port_half_width), F64(middle + kiln.port_half_width))
    pieces.extend([
      Piece { left: start, right: left - 26.0, top: cut_height },
      Piece { left: left - 26.0, right: left - 11.0, top: 40.0 },
      Piece { left: left - 11.0, right: left, top: port_height },
      Piece { left, right, top: F64(kiln.sill_height) },
      Piece { left: right, right: right + 11.0, top: port_height },
      Piece { left: right + 11.0, right: right + 26.0, top: 40.0 },
    ])

    start = right + 26.0
  }

  pieces.push(Piece { left: start, right: length, top: cut_height })
  pieces
}

pub fn draw_shelf(pen: Pen, camera: Camera, shelf: Shelf) {
  low = Point { x: F64(shelf.left), y: F64(shelf.near) }
  high = Point { x: F64(shelf.right), y: F64(shelf.far), z: F64(kiln.shelf_height) }
  draw_block(pen, camera, low, high, rgb(0x4a3a35))
}

// Only a block's top, its near side and one of its ends can be seen.
pub fn draw_block(pen: Pen, camera: Camera, low: Point, high: Point, color: Color) {
  end = if camera.looks_uphill() { low.x } else { high.x }
  side = [(low.y, low.z), (high.y, low.z), (high.y, high.z), (low.y, high.z)]
  polygon(pen, side.map(((y, z)) => camera.at(end, y, z: z)), (color * 0.8).css())
  polygon(pen, upright(camera, low, high), (color * 0.6).css())
  polygon(pen, camera.lid(low, high), color.css())
}

fn upright(camera: Camera, low: Point, high: Point) -> List<Pixel> {
  [(low.x, low.z), (high.x, low.z), (high.x, high.z), (low.x, high.z)].map(
    ((x, z)) => camera.at(x, low.y, z: z)
  )
}

// Faces the near side of a block with courses of bricks.
pub fn draw_bricks(pen: Pen, camera: Camera, low: Point, high: Point, color: Color) {
  var z = low.z, course = 0
  while z < high.z {
    var x = low.x - F64(course % 2) * 15.0
    while x < high.x {
      from = Point { x: max(x + 0.8, low.x), y: low.y, z: z + 0.7 }
      to = Point { x: min(x + 29.2, high.x), z: min(z + 9.3, high.z) }
      shade = 0.78 + noise(x.to_int_clamped(), salt: course) * 0.36
      polygon(pen, upright(camera, from, to), (color * shade).css())
      x += 30.0
    }

    z += 10.0
    course += 1
  }
}

fn draw_wall(pen: Pen, camera: Camera, piece: Piece) {
  (low, high) = (Point { x: piece.left, y: -thickness }, Point { x: piece.right, z: piece.top })
  draw_block(pen, camera, low, high, brick)
  draw_bricks(pen, camera, low, high, brick * 0.8)
}

fn draw_far_wall(pen: Pen, camera: Camera) {
  (low, high) = (Point { y: width }, Point { x: length, y: width + thickness, z: 60.0 })
  draw_block(pen, camera, low, high, brick * 0.75)
  polygon(pen, upright(camera, low, high), "#24130f")
  draw_bricks(pen, camera, low, high, rgb(0x5a2e20))
}

fn draw_floor(pen: Pen, camera: Camera) {
  polygon(pen, camera.lid(Point {}, Point { x: length, y: width }), "#1d110e")
  for row in 0..10 {
    for column in 0..27 {
      low = Point { x: F64(column) * 40.0 + 1.0, y: F64(row) * 30.0 + 1.0 }
      color = rgb(0x2c1a15) * (0.85 + noise(column, salt: row) * 0.3)
      polygon(pen, camera.lid(low, low + Point { x: 38.0, y: 28.0 }), color.css())
    }
  }
}
