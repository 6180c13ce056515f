// Puts the whole picture together, from the back to the front.
import browser
import ../rules/firing { Record }
import ../rules/flight { Flight }
import ../rules/kiln { Pot }
import ../rules/play { Play }
import ./camera { Camera }
import ./fire
import ./gauges
import ./glaze
import ./guide
import ./ink { Pen, Pixel, glow, placed, rgb }
import ./landscape
import ./masonry
import ./plume
import ./pottery { Shape }
import ./stacking_guide { Marks }
import ./stoker
import ./vault

// What doesn't move, which can be painted once and kept.
pub fn draw_backdrop(pen: Pen, camera: Camera, daylight: F64) {
  landscape.draw(pen, camera, daylight)
  masonry.draw_back(pen, camera)
  vault.draw_far_end(pen, camera)
}

pub fn draw(pen: Pen, sheet: Pen, camera: Camera, play: Play) {
  // Every pot is drawn as its own record stands now, and not as it was or is forecast to be.
  spec pots = play.shown_load().pots
  claim every i, pot in pots { draw_pot(pot: pot, record: play.firing.records[i]) called }
  claim before draw_pot(_, _, pot, record, _) {
    any i in 0..pots.size { pot == pots[i] and record == play.firing.records[i] }
  }

  claim never uses Shape.draw except [draw_pot]

  if play.stacking is some(it) {
    draw_stacking(pen, camera, play, it.chosen())
  } else {
    draw_stoking(pen, sheet, camera, play)
  }
}

fn draw_stoking(pen: Pen, sheet: Pen, camera: Camera, play: Play) {
  (load, next_flight, daylight) = (play.firing.load, play.next_flight(), play.daylight())
  for shelf in load.shelves { masonry.draw_shelf(pen, camera, shelf) }
  draw_floor(pen, sheet, camera, play, next_flight)
  draw_pots(pen, camera, load.pots, play.firing.records, daylight)
  draw_near_walls(pen, camera)
  pen.global_alpha = 1.0 - daylight
  draw_fires(pen, camera, play)
  gauges.draw_all(pen, camera, load.pots, play.firing.records, play.forecast())
  pen.global_alpha = 1
  if next_flight is some(flight) { guide.draw(pen, camera, play, flight) }
  if play.throws.last() is some(throw) { stoker.draw_flying(pen, camera, throw, play.clock) }
  stoker.draw(pen, camera, play)
  if daylight > 0.0 {
    glow(pen, Pixel { y: 240.0 }, 2000.0, rgb(0xffd9a8), daylight * 0.25)
  }
}

// It's still night, and no stick has been thrown or can be. `chosen` is a position in the load.
fn draw_stacking(pen: Pen, camera: Camera, play: Play, chosen: Int) {
  (load, records) = (play.shown_load(), play.firing.records)
  marks = Marks {
    pot: load.pots[chosen],
    on_shelf: play.firing.load.pots[chosen],
    fit: play.next_fit(),
  }

  stacking_guide.light_floor(pen, camera, load.pots)
  for shelf in load.shelves { masonry.draw_shelf(pen, camera, shelf) }
  stacking_guide.light_shelves(pen, camera, load)
  marks.draw_rings(pen, camera)
  draw_pots(pen, camera, load.pots, records, 0.0)
  draw_near_walls(pen, camera)
  draw_fires(pen, camera, play)
  marks.draw_arrow(pen, camera)
  gauges.draw_all(pen, camera, load.pots, records, records, outlined: (chosen, marks.color()))

  // A carried pot is drawn once more, so that no other pot's tag hides it.
  if marks.is_carried() { draw_pot(pen, camera, marks.pot, records[chosen], 0.0) }
  marks.draw_cross(pen, camera)
  stoker.draw(pen, camera, play)
}

// The sticks that have been thrown, and the light from them and from the next one.
fn draw_floor(pen: Pen, sheet: Pen, camera: Camera, play: Play, next_flight: Flight?) {
  pots = play.firing.load.pots
  if next_flight is some(flight) {
    guide.draw_reach(pen, camera, play)
    plume.draw(pen, sheet, camera, flight.landing.stick, pots, 0.68)
  }

  for throw in play.throws {
    strength = fire.blaze(throw, play.clock)
    if strength > 0.0 {
      plume.draw(pen, sheet, camera, throw.flight.landing.stick, pots, strength * 0.8)
    }
  }

  for throw in play.throws { fire.draw_stick(pen, camera, throw, play.clock) }
}

fn draw_near_walls(pen: Pen, camera: Camera) {
  masonry.draw_front(pen, camera)
  vault.draw_near_end(pen, camera)
}

fn draw_pots(pen: Pen, camera: Camera, pots: [Pot], records: [Record], daylight: F64) {
  require records.size == pots.size
  claim every i, pot in pots { draw_pot(pot: pot, record: records[i]) called }

  back_to_front = camera.back_to_front(pots)
  for at, i in back_to_front {
    invariant every done in back_to_front[..at] {
      draw_pot(pot: pots[done], record: records[done]) called
    }

    draw_pot(pen, camera, pots[i], records[i], daylight)
  }
}

fn draw_pot(pen: Pen, camera: Camera, pot: Pot, record: Record, daylight: F64) {
  claim pottery.draw_glowing called and (glaze.draw called) == (daylight > 0.0)
  claim before pottery.draw_glowing(_, form, shown) { form == pot.form and shown == record }
  claim before glaze.draw(_, form, shown) { form == pot.form and shown == record }

  placed(pen, camera.foot_of(pot), camera.scale, () => {
    // At dawn the glow fades, and the finish shows through it.
    if daylight > 0.0 { glaze.draw(pen, pot.form, record) }
    pen.global_alpha = 1.0 - daylight
    pottery.draw_glowing(pen, pot.form, record)
  })
}

fn draw_fires(pen: Pen, camera: Camera, play: Play) {
  var draft = 0.0
  for throw in play.throws {
    fire.draw_blaze(pen, camera, throw, play.firing.load.pots, play.clock)
    fire.draw_shards(pen, camera, throw, play.clock)
    if throw.flight.landing.stick.spot.is_in_kiln() {
      draft = max(draft, fire.blaze(throw, play.clock - 0.5))
    }
  }

  fire.draw_chimney(pen, camera, draft, play.clock)
}
