// What helps the player to stack: the shade behind each large pot, and a mark on the chosen one.
import browser
import math { tau }
import ../rules/flight { Point, point_at }
import ../rules/kiln { Load, Pot, Shelf }
import ../rules/stacking { Fit, shade_length }
import ./camera { Camera }
import ./guide { alarm, chalk }
import ./ink { Pen, Pixel, line, polygon }

const lamplight = "rgb(255 214 160 / 0.16)"
const shade = "rgb(8 12 44 / 0.72)"
const whole_floor = Shelf { left: 0, right: kiln.length, near: 0, far: kiln.width }

pub fn light_floor(pen: Pen, camera: Camera, pots: [Pot]) {
  light(pen, camera, whole_floor, 0.0, pots)
}

pub fn light_shelves(pen: Pen, camera: Camera, load: Load) {
  for shelf in load.shelves { light(pen, camera, shelf, F64(kiln.shelf_height), load.pots) }
}

// Lights a level surface, since shade wouldn't show in the dark, and then shades it.
fn light(pen: Pen, camera: Camera, surface: Shelf, z: F64, pots: [Pot]) {
  low = Point { x: F64(surface.left), y: F64(surface.near) }
  high = Point { x: F64(surface.right), y: F64(surface.far), z }
  polygon(pen, camera.lid(low, high), lamplight)
  for pot in pots.filter(it => it.form.is_large) {
    (middle, radius) = (point_at(pot.spot), F64(pot.form.radius))
    from = Point { x: max(low.x, middle.x), y: max(low.y, middle.y - radius) }
    to = Point {
      x: min(high.x, middle.x + F64(shade_length)),
      y: min(high.y, middle.y + radius),
      z,
    }

    if from.x < to.x and from.y < to.y { polygon(pen, camera.lid(from, to), shade) }
  }
}

// What marks the chosen pot in one frame. `pot` is where that's drawn, and `on_shelf` is where it
// stands or was lifted from. While it's carried, `fit` is what would become of it.
pub data Marks { pot: Pot, on_shelf: Pot, fit: Fit? }

pub fn Marks.is_carried(self) -> Bool { @fit is not none }
fn Marks.is_refused(self) -> Bool { @fit is :refused(_) }

pub fn Marks.color(self) -> Str {
  if @is_refused() { alarm } else { chalk }
}

// A ring goes round the pot's foot, and a faint one stays where it was lifted from.
pub fn Marks.draw_rings(self, pen: Pen, camera: Camera) {
  draw_ring(pen, camera, @on_shelf, "rgb(255 244 220 / 0.35)")
  draw_ring(pen, camera, @pot, @color())
}

fn draw_ring(pen: Pen, camera: Camera, pot: Pot, color: Str) {
  outline = List.filled_by(33, i => {
    angle = F64(i) * tau / 32.0
    way = camera.along * angle.cos() + camera.across * angle.sin()
    camera.foot_of(pot) + way * F64(pot.form.radius + 5)
  })

  line(pen, outline, color, 2.5)
}

// A sign goes above the pot, where a finger on the pot won't hide it.
fn Marks.sign_at(self, camera: Camera) -> Pixel {
  camera.foot_of(@pot) - Pixel { y: F64(@pot.form.height) * camera.scale + 14.0 }
}

// The sign is a cross if the pot would be refused.
pub fn Marks.draw_cross(self, pen: Pen, camera: Camera) {
  if @is_refused() { guide.draw_cross(pen, @sign_at(camera), alarm) }
}

// Otherwise it's an arrow, which is filled once the pot is lifted.
pub fn Marks.draw_arrow(self, pen: Pen, camera: Camera) {
  if @is_refused() { return }
  at = @sign_at(camera)
  corners =
    [(-7.0, -5.0), (7.0, -5.0), (0.0, 6.0), (-7.0, -5.0)].map(((x, y)) => at + Pixel { x, y })
  line(pen, corners, "rgb(0 0 0 / 0.5)", 4.5)
  line(pen, corners, chalk, 2.0)
  if @is_carried() { polygon(pen, corners, chalk) }
}
