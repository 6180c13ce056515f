import ./kiln { Form, Shelf }

const bare = Load { shelves: [], pots: [] }

// One shelf lies across the first port's lane, with a pot in the middle of it.
fn blocked_by(form: Form, y: Int) -> Load {
  Load {
    shelves: [Shelf { left: 30, right: 130, near: y - 40, far: y + 40 }],
    pots: [Pot { form, spot: Spot { x: 80, y }, order: :amber }],
  }
}

fn toss(x: Int, y: Int, load: Load = bare) -> Flight {
  fly(:pine, Toss { port: 0, toward: Spot { x, y } }, load)
}

test "with nothing in the way, a stick stops where it was aimed" {
  for (x, y) in [(80, 20), (80, 150), (110, 100), (40, 200), (150, 290)] {
    flight = toss(x, y)
    expect flight.landing.stick.spot == Spot { x, y } and flight.knocks.is_empty()
  }
}

test "a weak throw stays in the yard" {
  expect toss(80, -40).landing.stick.spot == Spot { x: 80, y: -40 }
}

test "a throw that's too slanted for the port hits the wall, and falls in the yard" {
  flight = toss(170, 100)
  expect flight.knocks.size == 1 and flight.landing.stick.spot.y < -kiln.wall_thickness
}

test "a throw that's too strong comes back off the far wall" {
  flight = toss(80, 360)
  expect flight.knocks.size == 1 and 270 < flight.landing.stick.spot.y < 300
}

test "a stick that flies into a pot chips it, and falls short" {
  flight = toss(80, 280, blocked_by(:jar, 150))
  expect flight.landing.chipped == [0] and flight.landing.stick.spot.y < 150 - 29
}

test "a stick clears a low pot at the top of its arc" {
  flight = toss(80, 280, blocked_by(:bowl, 70))
  expect flight.knocks.is_empty() and flight.landing.stick.spot == Spot { x: 80, y: 280 }
}

test "a stick can land on a shelf, and only nudges a pot that it slides into" {
  flight = toss(80, 150, blocked_by(:cup, 150))
  expect flight.landing.chipped.is_empty()
  expect flight.path.last()?.z == some(10.0) and flight.landing.stick.spot.y < 150 - 12
}

type Along = Int where -100 <= it <= 300
type Across = Int where -90 <= it <= 400

test "any throw comes to rest on the ground, outside walls and pots" (
  x: Along,
  y: Across,
  form: Form,
) {
  load = blocked_by(form, 150)
  flight = toss(x, y, load)
  rest = flight.landing.stick.spot
  expect flight.path.size < longest_flight
  expect flight.path.last()?.z == some(ground(rest, load)) and ground(rest, load) <= 12.0
  expect F64(rest.x - 80).hypot(F64(rest.y - 150)) >= F64(form.radius)
}

test "the pot that's hit is the one chipped, wherever it comes in the load" {
  position = each(0..12)
  lane = blocked_by(:jar, 150)
  var pots = List.filled_by(11, i => {
    Pot { form: :cup, spot: Spot { x: 300 + i * 60, y: 150 }, order: :amber }
  })

  pots.insert(position, lane.pots[0])
  expect toss(80, 280, Load { ..lane, pots }).landing.chipped == [position]
}

test "a stick that glances off one pot into another chips both, and knocks once on each" {
  pots = [Spot { x: 100, y: 60 }, Spot { x: 30, y: 25 }].map(spot => Pot {
    form: :urn,
    spot,
    order: :amber,
  })

  flight = toss(80, 280, Load { shelves: [], pots })
  expect flight.landing.chipped == [0, 1]
  expect flight.knocks.map(it => it.chipped) == [some(0), some(1)]
}
