// The stoker, and the sticks that she throws.
import browser
import ../rules/draft { Wood }
import ../rules/flight { Point }
import ../rules/play { Play, Throw }
import ./camera { Camera }
import ./ink { Color, Pen, Pixel, disc, ease, line, oval, placed, polygon, rgb }

const skin = "#d9a078"
const jacket = "#34508a"

pub table bark(wood: Wood) -> Color {
  :pine => rgb(0xe6b872)
  :oak  => rgb(0xb0a496)
}

pub fn draw_stick(pen: Pen, middle: Pixel, angle: F64, color: Color) {
  half = Pixel { x: angle.cos(), y: angle.sin() } * 13.0
  line(pen, [middle - half, middle + half], (color * 0.35).css(), 7.0)
  line(pen, [middle - half, middle + half], color.css(), 4.4)
}

// The angle at which a stick lies, which is where it stops spinning.
pub fn resting_angle(throw: Throw) -> F64 { ink.noise(throw.flight.path.size) * 1.2 - 1.3 }

pub fn draw_flying(pen: Pen, camera: Camera, throw: Throw, clock: F64) {
  step = throw.step(clock)
  point = throw.flight.path.get(step) else return
  oval(pen, camera.see(Point { ..point, z: 0.0 }), 12.0, 3.5, "rgb(0 0 0 / 0.4)")
  angle = resting_angle(throw) - F64(max(76 - step, 0)) * 0.13
  draw_stick(pen, camera.see(point), angle, bark(throw.flight.landing.stick.wood))
}

// She's seen from behind.
pub fn draw(pen: Pen, camera: Camera, play: Play) {
  x = play.stoker_x
  stride = if (x - play.port_x()).abs() > 3.0 { (play.clock * 26.0).sin() * 7.0 } else { 0.0 }
  facing = camera.across.x.sign()
  feet = camera.at(x, F64(flight.stoker_y)) - Pixel { x: facing * 17.0 * camera.scale }
  placed(pen, feet, camera.scale * 0.85, () => {
    pen.scale(facing, 1)
    oval(pen, Pixel {}, 22.0, 6.0, "rgb(0 0 0 / 0.4)")
    for side in [-1.0, 1.0] {
      foot = Pixel { x: side * (8.0 - stride), y: -2.0 - side * 2.0 }
      line(pen, [Pixel { x: side * 4.5, y: -30.0 }, foot], "#1c2338", 9.0)
    }

    draw_arm(pen, play)
    draw_body(pen)
  })
}

fn draw_body(pen: Pen) {
  line(pen, [Pixel { x: -10.0, y: -52.0 }, Pixel { x: -16.0, y: -36.0 }], "#283e6e", 7.5)
  coat = [(-10.0, -57.0), (11.0, -57.0), (13.0, -25.0), (-12.0, -25.0)]
  polygon(pen, coat.map(((x, y)) => Pixel { x, y }), jacket)
  line(pen, [Pixel { x: -10.0, y: -33.0 }, Pixel { x: 11.0, y: -33.0 }], "#c9542e", 3.5)
  disc(pen, Pixel { x: 0.5, y: -46.0 }, 4.6, "#e9e2d0")
  disc(pen, Pixel { x: 0.5, y: -46.0 }, 2.8, jacket)
  disc(pen, Pixel { x: 3.0, y: -65.0 }, 7.6, skin)
  disc(pen, Pixel { x: 0.4, y: -66.0 }, 7.8, "#17100e")
  disc(pen, Pixel { x: -3.0, y: -75.0 }, 4.2, "#17100e")
  line(pen, [Pixel { x: -6.5, y: -65.0 }, Pixel { x: 9.0, y: -69.0 }], "#f1ead8", 3.0)
}

// Her arm goes back as she winds up, and follows through after a throw.
fn draw_arm(pen: Pen, play: Play) {
  drawn_back = ease(play.hold?.seconds else 0.0, 0.0, 0.4)
  flung = 1.0 - ease(play.clock - (play.throws.last()?.at else -1.0), 0.15, 0.5)
  angle = 0.55 + drawn_back * 0.75 - flung * 1.4
  shoulder = Pixel { x: 9.0, y: -53.0 }
  hand = shoulder + Pixel { x: angle.cos(), y: angle.sin() } * 23.0
  if play.has_stick() and flung == 0.0 { draw_stick(pen, hand, angle - 1.5, bark(play.wood)) }
  disc(pen, hand, 3.6, skin)
  line(pen, [shoulder, shoulder + (hand - shoulder) * 0.72], jacket, 7.5)
}
