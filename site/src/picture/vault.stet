// The kiln's arched roof, which is left standing at its foot and at its head.
import browser
import math { pi }
import ../rules/flight { Point }
import ../rules/kiln
import ./camera { Camera }
import ./ink { Pen, Pixel, glow, line, noise, polygon, rgb }
import ./masonry { brick }

const length = F64(kiln.length)
const middle = F64(kiln.width) / 2.0
const courses = 26

pub const chimney_top = Point { x: length + 44.0, y: middle, z: 215.0 }

// The roof's cross-section at one place along the kiln.
data Arch { x: F64, half_width: F64 = middle + F64(kiln.wall_thickness), height: F64 = 112.0 }

// `turn` goes from 0 at the foot of the near wall to 1 at the foot of the far one.
fn Arch.at(self, turn: F64) -> Point {
  angle = turn * pi
  Point { x: @x, y: middle - @half_width * angle.cos(), z: @height * angle.sin().abs().pow(0.7) }
}

fn Arch.outline(self, camera: Camera) -> List<Pixel> {
  List.filled_by(courses + 1, i => camera.see(@at(F64(i) / F64(courses))))
}

// Lays bricks from each arch to the next. The arches are listed going downhill.
fn draw_roof(pen: Pen, camera: Camera, arches: [Arch]) {
  for i in 1..arches.size {
    (upper, lower) = (arches[i - 1].outline(camera), arches[i].outline(camera))
    for course in reverse 0..courses {
      corners = [lower[course], upper[course], upper[course + 1], lower[course + 1]]
      light = 0.55 + 0.4 * (F64(course) / F64(courses) * pi).sin()
      polygon(pen, corners, (brick * (light + 0.2 * noise(course, salt: i))).css())
      line(pen, corners, "#2c1811", 0.8)
    }
  }
}

// The top of the kiln, where the flues lead to the chimney.
pub fn draw_head(pen: Pen, camera: Camera) {
  wall = Arch { x: length }
  shoulders = [
    Arch { x: length + 84.0, half_width: 70.0, height: 0.0 },
    Arch { x: length + 74.0, half_width: 120.0, height: 70.0 },
    Arch { x: length + 50.0, half_width: 152.0, height: 104.0 },
    Arch { x: length + 25.0 },
    wall,
  ]

  polygon(
    pen,
    camera.lid(Point { x: length }, Point { x: length + 50.0, y: 2.0 * middle }),
    "#4a2a1e",
  )
  draw_roof(pen, camera, shoulders)
  draw_chimney(pen, camera)
  polygon(pen, wall.outline(camera), "#341b14")
  line(pen, wall.outline(camera), brick.css(), 6.0)
  for y in [70.0, 150.0, 230.0] { polygon(pen, doorway(camera, length, y, 22.0), "#120907") }
}

fn draw_chimney(pen: Pen, camera: Camera) {
  low = Point { x: chimney_top.x - 20.0, y: middle - 20.0, z: 108.0 }
  high = chimney_top + Point { x: 20.0, y: 20.0 }
  masonry.draw_block(pen, camera, low, high, brick)
  masonry.draw_bricks(pen, camera, low, high, brick * 0.8)
  rim = Point { x: 6.0, y: 6.0 }
  polygon(pen, camera.lid(low + rim, high - rim), "#ff9a3c")
}

// The fire at the kiln's foot keeps the draft moving, but is too low to mark a pot.
pub fn draw_firebox(pen: Pen, camera: Camera) {
  face = Arch { x: -88.0, half_width: 84.0, height: 46.0 }
  shoulders = [
    Arch { x: 0.0, height: 52.0 },
    Arch { x: -24.0, half_width: 160.0, height: 56.0 },
    Arch { x: -48.0, half_width: 144.0, height: 56.0 },
    Arch { x: -70.0, half_width: 118.0, height: 52.0 },
    face,
  ]

  polygon(pen, shoulders[0].outline(camera), "#8a3a12")
  draw_roof(pen, camera, shoulders)
  polygon(pen, face.outline(camera), "#4a2a1e")
  polygon(pen, doorway(camera, face.x, middle, 40.0), "#ffc061")
  glow(pen, camera.at(face.x, middle, z: 12.0), 90.0, rgb(0xff7a26), 0.55)
}

fn doorway(camera: Camera, x: F64, y: F64, half_width: F64) -> List<Pixel> {
  Arch { x, half_width, height: 34.0 }.outline(camera).map(it => it + camera.across * (y - middle))
}
