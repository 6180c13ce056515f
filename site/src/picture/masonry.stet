// The kiln itself, with its roof and most of its near wall cut away.
import browser
import ../rules/flight { Point }
import ../rules/kiln { Shelf }
import ./camera { Camera }
import ./ink { Color, Pen, Pixel, noise, polygon, rgb }

const length = F64(kiln.length)
const width = F64(kiln.width)
const thickness = F64(kiln.wall_thickness)
pub const brick = rgb(0x7a4a36)
const cut_height = 20.0
const port_height = 74.0

// The far wall and the floor.
pub fn draw_back(pen: Pen, camera: Camera) {
  draw_far_wall(pen, camera)
  draw_floor(pen, camera)
}

// The near wall and its ports, which are in front of the pots.
pub fn draw_front(pen: Pen, camera: Camera) {
  var end = length
  for _, middle in reverse kiln.ports {
    (left, right) = (F64(middle - kiln.port_half_width), F64(middle + kiln.port_half_width))
    draw_wall(pen, camera, right, end, 0.0, cut_height)
    draw_port(pen, camera, left, right)
    end = left
  }

  draw_wall(pen, camera, 0.0, end, 0.0, cut_height)
}

pub fn draw_shelf(pen: Pen, camera: Camera, shelf: Shelf) {
  low = Point { x: F64(shelf.left), y: F64(shelf.near) }
  high = Point { x: F64(shelf.right), y: F64(shelf.far), z: F64(kiln.shelf_height) }
  draw_block(pen, camera, low, high, rgb(0x4a3a35))
}

// Only a block's top, its near side and its downhill side can be seen.
pub fn draw_block(pen: Pen, camera: Camera, low: Point, high: Point, color: Color) {
  side = [(low.y, low.z), (high.y, low.z), (high.y, high.z), (low.y, high.z)]
  polygon(pen, side.map(((y, z)) => camera.at(low.x, y, z: z)), (color * 0.8).css())
  polygon(pen, upright(camera, low, high), (color * 0.6).css())
  polygon(pen, camera.lid(low, high), color.css())
}

fn upright(camera: Camera, low: Point, high: Point) -> List<Pixel> {
  [(low.x, low.z), (high.x, low.z), (high.x, high.z), (low.x, high.z)].map(
    ((x, z)) => camera.at(x, low.y, z: z)
  )
}

// Faces the near side of a block with courses of bricks.
pub fn draw_bricks(pen: Pen, camera: Camera, low: Point, high: Point, color: Color) {
  var z = low.z, course = 0
  while z < high.z {
    var x = low.x - F64(course % 2) * 15.0
    while x < high.x {
      from = Point { x: max(x + 0.8, low.x), y: low.y, z: z + 0.7 }
      to = Point { x: min(x + 29.2, high.x), z: min(z + 9.3, high.z) }
      shade = 0.78 + noise(x.to_int_clamped(), salt: course) * 0.36
      polygon(pen, upright(camera, from, to), (color * shade).css())
      x += 30.0
    }

    z += 10.0
    course += 1
  }
}

fn draw_wall(pen: Pen, camera: Camera, left: F64, right: F64, bottom: F64, top: F64) {
  (low, high) = (Point { x: left, y: -thickness, z: bottom }, Point { x: right, z: top })
  draw_block(pen, camera, low, high, brick)
  draw_bricks(pen, camera, low, high, brick * 0.8)
}

fn draw_port(pen: Pen, camera: Camera, left: F64, right: F64) {
  draw_wall(pen, camera, right, right + 26.0, cut_height, 40.0)
  draw_wall(pen, camera, right, right + 11.0, cut_height, port_height)
  draw_wall(pen, camera, left, right, 0.0, F64(kiln.sill_height))
  draw_wall(pen, camera, left - 11.0, left, cut_height, port_height)
  draw_wall(pen, camera, left - 26.0, left - 11.0, cut_height, 40.0)
  lintel = Point { x: left - 14.0, y: -thickness, z: port_height }
  draw_block(pen, camera, lintel, Point { x: right + 14.0, z: port_height + 8.0 }, rgb(0x96705a))
}

fn draw_far_wall(pen: Pen, camera: Camera) {
  (low, high) = (Point { y: width }, Point { x: length, y: width + thickness, z: 60.0 })
  draw_block(pen, camera, low, high, brick * 0.75)
  polygon(pen, upright(camera, low, high), "#24130f")
  draw_bricks(pen, camera, low, high, rgb(0x5a2e20))
}

fn draw_floor(pen: Pen, camera: Camera) {
  polygon(pen, camera.lid(Point {}, Point { x: length, y: width }), "#1d110e")
  for row in 0..10 {
    for column in 0..27 {
      low = Point { x: F64(column) * 40.0 + 1.0, y: F64(row) * 30.0 + 1.0 }
      color = rgb(0x2c1a15) * (0.85 + noise(column, salt: row) * 0.3)
      polygon(pen, camera.lid(low, low + Point { x: 38.0, y: 28.0 }), color.css())
    }
  }
}
