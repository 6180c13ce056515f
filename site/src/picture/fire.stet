// Flames, sparks, ash and smoke. Each is worked out afresh from the time, so none needs any state.
import browser
import math
import ../rules/draft { Stick, dose }
import ../rules/flight { Point, point_at }
import ../rules/kiln { Pot }
import ../rules/play { Throw }
import ./camera { Camera }
import ./ink { Pen, Pixel, disc, ease, glow, line, noise, rgb }
import ./plume
import ./stoker
import ./vault

const burn_seconds = 3.2
const orange = rgb(0xff6a1e)
const yellow = rgb(0xffd268)

// How fiercely a stick is burning, from 0 to 1. It flares up as it lands, and then dies for good.
pub fn blaze(throw: Throw, clock: F64) -> F64 {
  age = clock - throw.lands_at()
  ease(age, 0.0, 0.3) * (1.0 - ease(age, 1.4, burn_seconds))
}

// A stick that has landed, which chars as it burns and is left as an ember.
pub fn draw_stick(pen: Pen, camera: Camera, throw: Throw, clock: F64) {
  age = clock - throw.lands_at()
  if age < 0.0 { return }
  at = camera.see(throw.flight.path.last() else return)
  bark = stoker.bark(throw.flight.landing.stick.wood)
  color = bark.mix(orange, age * 2.0).mix(rgb(0x6a625e), (age - 1.6) / 2.5)
  glow(pen, at, 26.0, orange, 0.3 + 0.08 * (clock * 3.0 + throw.at).sin())
  stoker.draw_stick(pen, at, stoker.resting_angle(throw), color)
}

pub fn draw_blaze(pen: Pen, camera: Camera, throw: Throw, pots: [Pot], clock: F64) {
  strength = blaze(throw, clock)
  if strength == 0.0 { return }
  (stick, age) = (throw.flight.landing.stick, clock - throw.lands_at())
  at = camera.see(throw.flight.path.last() else return)
  pen.global_composite_operation = :lighter
  glow(pen, at, 150.0, orange, strength * 0.45)
  lean = if stick.spot.is_in_kiln() { camera.along * 0.9 } else { Pixel {} }
  draw_flame(pen, at, lean, 52.0 * strength, clock)
  draw_sparks(pen, camera, stick, pots, age, strength)
  pen.global_composite_operation = :source_over
  draw_ash(pen, camera, stick, pots, age)
}

// Tongues of flame that rise from a place, and bend with the draft.
fn draw_flame(pen: Pen, at: Pixel, lean: Pixel, height: F64, clock: F64) {
  for i in 0..9 {
    reach = height * (0.55 + 0.45 * noise(i)) * (0.8 + 0.2 * (clock * 11.0 + F64(i) * 2.1).sin())
    foot = at + Pixel { x: (noise(i, salt: 1) - 0.5) * 22.0, y: (noise(i, salt: 2) - 0.5) * 10.0 }
    tip = foot + lean * reach + Pixel { x: (clock * 7.0 + F64(i)).sin() * 5.0, y: -reach }
    girth = reach * 0.3
    pen.begin_path()
    pen.move_to(foot.x, foot.y + 3.0)
    pen.quadratic_curve_to(foot.x - girth, foot.y - reach * 0.4, tip.x, tip.y)
    pen.quadratic_curve_to(foot.x + girth * 1.6, foot.y - reach * 0.1, foot.x, foot.y + 3.0)
    pen.fill_style = orange.mix(yellow, F64(i) / 14.0).css(0.4)
    pen.fill()
  }
}

// Where the i-th speck in a stick's plume is, once it has climbed this far.
fn speck(stick: Stick, i: Int, climb: F64) -> Point {
  opening = F64(draft.spread(climb.to_int_clamped(0, 1000))) * ease(climb, -30.0, 110.0)
  sideways = (noise(i, salt: 8) + noise(i, salt: 9) - 1.0) * 1.3 * opening
  point_at(stick.spot)
    + Point { x: climb, y: sideways + (climb / 30.0 + F64(i)).sin() * 4.0, z: 16.0 }
}

fn draw_sparks(pen: Pen, camera: Camera, stick: Stick, pots: [Pot], age: F64, strength: F64) {
  for i in 0..stick.wood.heat * 3 {
    flown = age * (330.0 + 200.0 * noise(i)) - noise(i, salt: 1) * 420.0
    if flown < 0.0 { continue }
    climb = flown.floor_mod(F64(draft.heat_range))
    head = speck(stick, i, climb)
    if not head.spot().is_in_kiln() { continue }
    heat = F64(dose(stick, head.spot(), pots).heat) / 40.0
    tail = [0.0, 16.0, 32.0, 48.0].map(back => camera.see(speck(stick, i, max(climb - back, 0.0))))
    line(pen, tail, orange.css(heat * strength * 0.22), 9.0)
    line(pen, tail[..2], yellow.css(heat * strength * 0.8), 1.6)
  }
}

// Each flake rides the flame to a place of its own, and settles there.
fn draw_ash(pen: Pen, camera: Camera, stick: Stick, pots: [Pot], age: F64) {
  for i in 0..stick.wood.ash * 7 {
    journey = (age - noise(i, salt: 3) * 1.5) / 1.5
    if not (0.0 < journey < 1.0) { continue }
    range = 60.0 + noise(i, salt: 4) * 480.0
    settles_at = speck(stick, i, range).spot()
    if not settles_at.is_in_kiln() or dose(stick, settles_at, pots).ash == 0 { continue }
    lift = Point { z: (journey * math.pi).sin() * 40.0 }
    flake = speck(stick, i, range * journey * (2.0 - journey)) + lift
    disc(pen, camera.see(flake), 1.1 + noise(i), plume.ash_color.css((1.0 - journey) * 3.0))
  }
}

// Flakes of clay fly from each pot that the stick has just chipped.
pub fn draw_shards(pen: Pen, camera: Camera, throw: Throw, clock: F64) {
  for knock in throw.flight.knocks {
    age = clock - throw.at - F64(knock.step) / flight.steps_per_second
    if knock.chipped is none or not (0.0 < age < 0.6) { continue }
    from = camera.see(throw.flight.path[knock.step])
    for i in 0..9 {
      speed = Pixel {
        x: (noise(i) - 0.5) * 170.0,
        y: -60.0 - noise(i, salt: 1) * 110.0 + age * 330.0,
      }

      disc(pen, from + speed * age, 2.4, rgb(0xfff6e6).css(2.0 - age * 3.4))
    }
  }
}

// The chimney's flame leaps up whenever a stick is burning in the kiln.
pub fn draw_chimney(pen: Pen, camera: Camera, strength: F64, clock: F64) {
  top = camera.see(vault.chimney_top)
  for i in 0..9 {
    rise = (clock * 0.16 + F64(i) / 9.0).floor_mod(1.0)
    puff = top + Pixel { x: -rise * rise * 260.0, y: -rise.sqrt() * 38.0 + noise(i) * 12.0 }
    glow(pen, puff, 20.0 + rise * 50.0, rgb(0x8a8494), 0.4 * ease(rise, 0.0, 0.1) * (1.0 - rise))
  }

  pen.global_composite_operation = :lighter
  glow(pen, top, 70.0, orange, 0.3 + strength * 0.3)
  draw_flame(pen, top, Pixel { x: -0.3 }, 22.0 + strength * 30.0, clock)
  pen.global_composite_operation = :source_over
}
