// What helps the player to stack: the shade behind each large pot, and a mark on the chosen one.
import browser
import math { tau }
import ../rules/flight { Point, point_at }
import ../rules/kiln { Load, Pot, Shelf }
import ../rules/play { Play }
import ../rules/stacking { shade_length }
import ./camera { Camera }
import ./guide { alarm, chalk }
import ./ink { Pen, Pixel, line, polygon }

const lamplight = "rgb(255 214 160 / 0.16)"
const shade = "rgb(8 12 44 / 0.72)"
const whole_floor = Shelf { left: 0, right: kiln.length, near: 0, far: kiln.width }

pub fn light_floor(pen: Pen, camera: Camera, pots: [Pot]) {
  light(pen, camera, whole_floor, 0.0, pots)
}

pub fn light_shelves(pen: Pen, camera: Camera, load: Load) {
  for shelf in load.shelves { light(pen, camera, shelf, F64(kiln.shelf_height), load.pots) }
}

// Lights a level surface, since shade wouldn't show in the dark, and then shades it.
fn light(pen: Pen, camera: Camera, surface: Shelf, z: F64, pots: [Pot]) {
  low = Point { x: F64(surface.left), y: F64(surface.near) }
  high = Point { x: F64(surface.right), y: F64(surface.far), z }
  polygon(pen, camera.lid(low, high), lamplight)
  for pot in pots.filter(it => it.form.is_large) {
    (middle, radius) = (point_at(pot.spot), F64(pot.form.radius))
    from = Point { x: max(low.x, middle.x), y: max(low.y, middle.y - radius) }
    to = Point {
      x: min(high.x, middle.x + F64(shade_length)),
      y: min(high.y, middle.y + radius),
      z,
    }

    if from.x < to.x and from.y < to.y { polygon(pen, camera.lid(from, to), shade) }
  }
}

fn is_refused(play: Play) -> Bool { play.next_fit() is :refused(_) }

// What the chosen pot is marked in.
pub fn color_of(play: Play) -> Str {
  if is_refused(play) { alarm } else { chalk }
}

// A ring goes round the chosen pot's foot, and a faint one stays where it was lifted from.
pub fn draw_rings(pen: Pen, camera: Camera, play: Play) {
  chosen = play.stacking?.chosen() else return
  draw_ring(pen, camera, play.firing.load.pots[chosen], "rgb(255 244 220 / 0.35)")
  draw_ring(pen, camera, play.shown_load().pots[chosen], color_of(play))
}

fn draw_ring(pen: Pen, camera: Camera, pot: Pot, color: Str) {
  outline = List.filled_by(33, i => {
    angle = F64(i) * tau / 32.0
    way = camera.along * angle.cos() + camera.across * angle.sin()
    camera.foot_of(pot) + way * F64(pot.form.radius + 5)
  })

  line(pen, outline, color, 2.5)
}

// The chosen pot's mark goes above it, where a finger on the pot won't hide it.
fn mark_at(camera: Camera, play: Play) -> Pixel? {
  pot = play.shown_load().pots[try play.stacking?.chosen()]
  camera.foot_of(pot) - Pixel { y: F64(pot.form.height) * camera.scale + 14.0 }
}

// The mark is a cross if the pot would be refused.
pub fn draw_cross(pen: Pen, camera: Camera, play: Play) {
  if is_refused(play) and mark_at(camera, play) is some(at) { guide.draw_cross(pen, at, alarm) }
}

// Otherwise it's an arrow, which is filled once the pot is lifted.
pub fn draw_arrow(pen: Pen, camera: Camera, play: Play) {
  if is_refused(play) { return }
  at = mark_at(camera, play) else return
  corners =
    [(-7.0, -5.0), (7.0, -5.0), (0.0, 6.0), (-7.0, -5.0)].map(((x, y)) => at + Pixel { x, y })
  line(pen, corners, "rgb(0 0 0 / 0.5)", 4.5)
  line(pen, corners, chalk, 2.0)
  if play.carried() is not none { polygon(pen, corners, chalk) }
}
