// A stick's flight from the stoker's hand, through a port, to wherever it stops.
//
// Every throw has the same arc, and only its direction and speed differ. Nothing here is random,
// so the page can show a flight before it's thrown.
import ./draft { Stick, Wood }
import ./firing { Landing }
import ./kiln { Load, Port, Pot, Spot }

pub const steps_per_second = 120.0

// The stoker stands in the yard, straight in front of a port.
pub const stoker_y = -95
const hand_height = 44.0

// These are in centimeters and steps.
const launch_rise = 1.667
const gravity = 0.0625
const skid = 0.9
const rebound = 0.3
const slowest_glance = 0.8
const longest_flight = 400

// On a bare floor, a stick travels this many times its first step: 72 in the air and 9 in a skid.
const carry = 81.0

// `z` is the height above the floor.
pub data Point { x: F64 = 0.0, y: F64 = 0.0, z: F64 = 0.0 }
pub Point is vector

pub fn point_at(spot: Spot, z: F64 = 0.0) -> Point { Point { x: F64(spot.x), y: F64(spot.y), z } }

pub fn Point.spot(self) -> Spot {
  Spot { x: @x.round().to_int_clamped(-2000, 2000), y: @y.round().to_int_clamped(-2000, 2000) }
}

// A throw through a port, which would stop at `toward` if nothing were in its way.
pub data Toss { port: Port, toward: Spot }

// The step at which a stick hit something, and the pot that it chipped, if it did.
pub data Knock { step: Size, chipped: Int? = none }

// `path` has the stick's place at each step. The page draws that, and makes a noise for each knock.
pub type Flight {
  pub readonly path: List<Point>,
  pub readonly knocks: List<Knock>,
  pub readonly landing: Landing,
}
  // The stick burns where its path ends.
  claim @path.size > 0 and @landing.stick.spot == @path[@path.size - 1].spot()
  // The knocks tell of the same chips as the landing does.
  claim every pot: Int {
    @landing.chipped.has(pot) == @knocks.any(it => it.chipped == some(pot))
  }

// Whether a stick that takes this path flies into the pot that has this position in the load. It
// does if it's off the ground when it first touches that pot, whatever it does afterward.
pub spec fn hits(path: [Point], pot: Int, load: Load) -> Bool {
  any step in 0..path.size - 1 {
    touches_at(path[step], pot, load)
      and path[step].z > ground(path[step].spot(), load)
      and every earlier in 0..step { not touches_at(path[earlier], pot, load) }
  }
}

// Pots are never stacked so close that a stick touches two at once, but the first would take it.
spec fn touches_at(point: Point, pot: Int, load: Load) -> Bool {
  0 <= pot < load.pots.size
    and is_against(point, load.pots[pot])
    and every earlier in 0..pot { not is_against(point, load.pots[earlier]) }
}

// A pot is an upright cylinder on its shelf, and a stick reaches 2 centimeters to each side. This
// repeats `Body.touches` on purpose, as a check on it.
spec fn is_against(point: Point, pot: Pot) -> Bool {
  point.z <= F64(kiln.shelf_height + pot.form.height)
    and (point.x - F64(pot.spot.x)).hypot(point.y - F64(pot.spot.y)) <= F64(pot.form.radius + 2)
}

pub fn hand(port: Port) -> Point {
  point_at(Spot { x: kiln.ports[port], y: stoker_y }, z: hand_height)
}

pub fn fly(wood: Wood, toss: Toss, load: Load) -> Flight {
  claim result.landing.stick.wood == wood
  claim identical(result.path[0], hand(toss.port))

  // It chips every pot that it flies into, and none that it misses or only slides into.
  claim every pot: Int {
    result.landing.chipped.has(pot) == hits(result.path, pot, load)
  }

  var body = launch(toss), path = [hand(toss.port)].list(), knocks = List<Knock>()
  var touched = List<Int>()
  while not body.is_still(load) and path.size < longest_flight {
    invariant path.size > 0 and identical(body.at, path[path.size - 1])
    invariant every pot: Int {
      knocks.any(it => it.chipped == some(pot)) == hits(path, pot, load)
    }

    invariant every pot: Int {
      touched.has(pot) == any step in 0..path.size - 1 { touches_at(path[step], pot, load) }
    }

    // A stick may touch a pot for several steps, and the first decides.
    if body.glance_off_pots(load) is some(pot) and not touched.has(pot) {
      touched.push(pot)
      if body.is_airborne(load) { knocks.push(Knock { step: path.size, chipped: pot }) }
    }

    if body.bounce_off_walls(load) { knocks.push(Knock { step: path.size }) }
    body.advance(load)
    path.push(body.at)
  }

  stick = Stick { wood, spot: body.at.spot() }
  Flight { path, knocks, landing: Landing { stick, chipped: knocks.filter_map(it => it.chipped) } }
}

// The height of whatever is underfoot: the floor, a shelf, a port's sill, or a wall.
pub fn ground(spot: Spot, load: Load) -> F64 {
  if spot.y < -kiln.wall_thickness { return 0.0 }
  if spot.y < 0 and is_in_port(spot) { return F64(kiln.sill_height) }
  if not spot.is_in_kiln() { return F64.infinity() }
  if load.shelves.any(shelf => shelf.covers(spot)) { F64(kiln.shelf_height) } else { 0.0 }
}

fn is_in_port(spot: Spot) -> Bool {
  kiln.ports.any(middle => (spot.x - middle).abs() <= kiln.port_half_width)
}

type Body { at: Point, speed: Point }

fn launch(toss: Toss) -> Body {
  from = hand(toss.port)
  Body { at: from, speed: Point { ..(point_at(toss.toward) - from) / carry, z: launch_rise } }
}

fn Body.is_airborne(self, load: Load) -> Bool { @at.z > ground(@at.spot(), load) }

fn Body.is_still(self, load: Load) -> Bool {
  not @is_airborne(load) and @speed.x.hypot(@speed.y) < 0.02
}

fn Body.advance(edit self, load: Load) {
  @speed.z -= gravity
  @at += @speed
  floor = ground(@at.spot(), load)
  if @at.z <= floor {
    @at.z = floor
    @speed = Point { x: @speed.x * skid, y: @speed.y * skid }
  }
}

// Turns the stick back if its next step would take it into a wall or the side of a shelf.
fn Body.bounce_off_walls(edit self, load: Load) -> Bool {
  if not @is_blocked(@speed, load) { return false }
  is_head_on = @is_blocked(Point { y: @speed.y }, load)
  @speed.x *= if is_head_on { rebound } else { -rebound }
  @speed.y *= if is_head_on { -rebound } else { rebound }

  // In a corner, the way back may be blocked too.
  if @is_blocked(@speed, load) { @speed = Point { z: @speed.z } }
  true
}

fn Body.is_blocked(self, step: Point, load: Load) -> Bool {
  ground((@at + step).spot(), load) > @at.z
}

// Sends the stick away from a pot that it's touching, and returns that pot's position in the load.
fn Body.glance_off_pots(edit self, load: Load) -> Int? {
  index = try load.pots.find_where(pot => @touches(pot))
  away = @at - point_at(load.pots[index].spot)
  angle = away.y.atan2(away.x)
  speed = max(@speed.x.hypot(@speed.y) * rebound, slowest_glance)
  @speed = Point { x: speed * angle.cos(), y: speed * angle.sin(), z: @speed.z }
  index
}

fn Body.touches(self, pot: Pot) -> Bool {
  away = @at - point_at(pot.spot)
  @at.z <= F64(kiln.shelf_height + pot.form.height)
    and away.x.hypot(away.y) <= F64(pot.form.radius + 2)
}
