import ./kiln { Form }

const pine = Stick { wood: :pine, spot: Spot { x: 100, y: 150 } }
const oak = Stick { wood: :oak, spot: Spot { x: 100, y: 150 } }

fn pot_at(form: Form, x: Int, y: Int) -> Pot { Pot { form, spot: Spot { x, y }, order: :amber } }

test "the heat fades as it climbs, and the ash falls thickest some way up" {
  doses = [146, 340, 560, 720].map(x => dose(oak, Spot { x, y: 150 }, []))
  expect doses.map(it => it.heat) == [23, 12, 0, 0]
  expect doses.map(it => it.ash) == [5, 26, 11, 0]
}

test "pine is hotter than oak, and leaves less ash" {
  expect dose(pine, Spot { x: 340, y: 150 }, []) == Dose { heat: 19, ash: 9 }
}

test "the plume is weaker to either side, and ends" {
  heats = [60, 105, 150, 195, 240].map(y => dose(pine, Spot { x: 200, y }, []).heat)
  expect heats == [0, 23, 31, 23, 0]
}

test "a big jar shelters what's behind it, but not what's beside it or before it" {
  pots = [pot_at(:jar, 220, 150)]
  expect dose(oak, Spot { x: 340, y: 150 }, pots) == Dose { heat: 6, ash: 0 }
  expect dose(oak, Spot { x: 340, y: 209 }, pots).ash == 0
  expect dose(oak, Spot { x: 340, y: 211 }, pots).ash == 19
  expect dose(oak, Spot { x: 146, y: 150 }, pots) == Dose { heat: 23, ash: 5 }
}

test "a jar doesn't shelter itself, or anything from a fire that's above it" {
  expect dose(oak, Spot { x: 340, y: 150 }, [pot_at(:jar, 340, 150)]).ash == 26
  expect dose(oak, Spot { x: 340, y: 150 }, [pot_at(:jar, 60, 150)]).ash == 26
}

test "a small pot shelters nothing" {
  expect dose(oak, Spot { x: 340, y: 150 }, [pot_at(:vase, 220, 150)]).ash == 26
}

test "the sheltered patch swings round as the fire moves" {
  pots = [pot_at(:jar, 220, 150)]
  aside = Spot { x: 100, y: 80 }
  expect not is_sheltered(Spot { x: 340, y: 150 }, aside, pots)
  expect is_sheltered(Spot { x: 340, y: 220 }, aside, pots)
}

test "an urn doesn't shelter the floor in front of it from a stick that lies beside it" {
  pots = [pot_at(:urn, 880, 215)]
  stick = Stick { wood: :pine, spot: Spot { x: 870, y: 150 } }

  // The first is on the stick's other side, and the second is between the stick and the urn.
  for spot in [Spot { x: 882, y: 95 }, Spot { x: 882, y: 180 }] {
    expect dose(stick, spot, pots) == dose(stick, spot, [])
  }
}

// How near someone would come to the middle of a pot, walking straight from the fire to the spot.
// It's a slow model of shelter, and shares no sums with the code on purpose.
fn nearest_approach(fire: Spot, spot: Spot, middle: Spot) -> F64 {
  var nearest = F64.infinity()
  for step in 0..=400 {
    share = F64(step) / 400.0
    x = F64(fire.x - middle.x) + share * F64(spot.x - fire.x)
    y = F64(fire.y - middle.y) + share * F64(spot.y - fire.y)
    nearest = min(nearest, x.hypot(y))
  }

  nearest
}

type Gap = Int where 1 <= it <= 120
type Across = Int where 0 <= it <= kiln.width

test "a place above a large pot is sheltered just if the way from the fire runs into that pot" (
  below: Gap,
  above: Gap,
  fire_y: Across,
) {
  pot = pot_at(each(Form.jar, Form.urn), 300, 150)
  (fire, radius) = (Spot { x: 300 - below, y: fire_y }, F64(pot.form.radius))
  for y in 0..=kiln.width by 5 {
    spot = Spot { x: 300 + above, y }

    // Nothing burns or stands inside a pot, and a graze is too close for the walk to call.
    if [fire, spot].any(end => nearest_approach(end, end, pot.spot) <= radius) { continue }
    nearest = nearest_approach(fire, spot, pot.spot)
    if (nearest - radius).abs() < 0.1 { continue }
    expect is_sheltered(spot, fire, [pot]) == (nearest < radius)
  }
}
