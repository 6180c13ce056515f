// The kiln's arched roof, which is left standing at its foot and at its head.
import browser
import math { pi }
import ../rules/flight { Point }
import ../rules/kiln
import ./camera { Camera }
import ./ink { Pen, Pixel, glow, line, noise, polygon, rgb }
import ./masonry { brick }

const length = F64(kiln.length)
const middle = F64(kiln.width) / 2.0
const courses = 26

pub const chimney_top = Point { x: length + 44.0, y: middle, z: 215.0 }

// The roof's cross-section at one place along the kiln.
data Arch { x: F64, half_width: F64 = middle + F64(kiln.wall_thickness), height: F64 = 112.0 }

// `turn` goes from 0 at the foot of the near wall to 1 at the foot of the far one.
fn Arch.at(self, turn: F64) -> Point {
  angle = turn * pi
  Point { x: @x, y: middle - @half_width * angle.cos(), z: @height * angle.sin().abs().pow(0.7) }
}

fn Arch.outline(self, camera: Camera) -> List<Pixel> {
  List.filled_by(courses + 1, i => camera.see(@at(F64(i) / F64(courses))))
}

// Each end of the kiln is a dome. Its arches are listed from the cut outward.
const firebox = [
  Arch { x: 0.0, height: 72.0 },
  Arch { x: -24.0, half_width: 160.0, height: 72.0 },
  Arch { x: -48.0, half_width: 144.0, height: 66.0 },
  Arch { x: -70.0, half_width: 118.0, height: 56.0 },
  Arch { x: -88.0, half_width: 84.0, height: 44.0 },
]

const head = [
  Arch { x: length },
  Arch { x: length + 25.0 },
  Arch { x: length + 50.0, half_width: 156.0, height: 104.0 },
  Arch { x: length + 72.0, half_width: 134.0, height: 84.0 },
  Arch { x: length + 88.0, half_width: 100.0, height: 56.0 },
]

// The end of the kiln that's behind the pots, which is seen from inside.
pub fn draw_far_end(pen: Pen, camera: Camera) {
  if camera.looks_uphill() {
    draw_roof(pen, camera, head.reversed())
    draw_chimney(pen, camera)
    draw_wall(pen, camera, head[0], [70.0, 150.0, 230.0], is_lit: false)
  } else {
    draw_roof(pen, camera, firebox.reversed())
    draw_wall(pen, camera, firebox[0], [70.0, 150.0, 230.0], is_lit: true)
  }
}

// The end that's in front of the pots, which is seen from outside.
pub fn draw_near_end(pen: Pen, camera: Camera) {
  if camera.looks_uphill() {
    draw_roof(pen, camera, firebox)
    draw_wall(pen, camera, firebox[4], [middle], is_lit: true)
  } else {
    draw_roof(pen, camera, head)
    draw_wall(pen, camera, head[4], [], is_lit: false)
    draw_chimney(pen, camera)
  }
}

// Lays bricks from each arch to the next. The arches are listed from far to near.
fn draw_roof(pen: Pen, camera: Camera, arches: [Arch]) {
  for i in 1..arches.size {
    (far, near) = (arches[i - 1].outline(camera), arches[i].outline(camera))
    for course in reverse 0..courses {
      corners = [near[course], far[course], far[course + 1], near[course + 1]]
      light = 0.55 + 0.4 * (F64(course) / F64(courses) * pi).sin()
      polygon(pen, corners, (brick * (light + 0.2 * noise(course, salt: i))).css())
      line(pen, corners, "#2c1811", 0.8)
    }
  }
}

// Walls up an arch, leaving flues at these distances across the kiln. The fire that shows through
// lit ones keeps the draft moving, but is too low to mark a pot.
fn draw_wall(pen: Pen, camera: Camera, arch: Arch, flues: [F64], is_lit: Bool) {
  polygon(pen, arch.outline(camera), "#3a1f16")
  line(pen, arch.outline(camera), brick.css(), 5.0 * camera.scale)
  for y in flues {
    flue = Arch { x: arch.x, half_width: 26.0, height: 38.0 }.outline(camera)
    polygon(
      pen,
      flue.map(it => it + camera.across * (y - middle)),
      if is_lit { "#ffc061" } else { "#120907" },
    )
    if is_lit {
      glow(pen, camera.at(arch.x, y, z: 12.0), 60.0, rgb(0xff7a26), 0.5)
    }
  }
}

fn draw_chimney(pen: Pen, camera: Camera) {
  low = Point { x: chimney_top.x - 20.0, y: middle - 20.0, z: 100.0 }
  high = chimney_top + Point { x: 20.0, y: 20.0 }
  masonry.draw_block(pen, camera, low, high, brick)
  masonry.draw_bricks(pen, camera, low, high, brick * 0.8)
  rim = Point { x: 6.0, y: 6.0 }
  polygon(pen, camera.lid(low + rim, high - rim), "#d8601e")
}
