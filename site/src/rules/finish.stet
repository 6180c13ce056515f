// What a pot looks like at dawn, given the heat and the ash that reached it.

pub const gentle_heat = 40
pub const fierce_heat = 70
pub const ruinous_heat = 100
pub const light_ash = 20
pub const thick_ash = 50

// The amounts from `least` up to, but not including, `limit`. Without a limit, it has no end.
pub data Band { least: Int, limit: Int? = none }

pub fn Band.has(self, amount: Int) -> Bool { amount >= @least and not @is_passed_by(amount) }

pub fn Band.is_passed_by(self, amount: Int) -> Bool { @limit is some(limit) and amount >= limit }

pub const cold = Band { least: 0, limit: gentle_heat }
pub const gentle = Band { least: gentle_heat, limit: fierce_heat }
pub const fierce = Band { least: fierce_heat, limit: ruinous_heat }
pub const ruinous = Band { least: ruinous_heat }
pub const bare = Band { least: 0, limit: light_ash }
pub const dusted = Band { least: light_ash, limit: thick_ash }
pub const buried = Band { least: thick_ash }
const any_amount = Band { least: 0 }

// The page shows these bands to the player, as what to aim for.
pub table Finish | label: Str    | heat: Band | ash: Band {
  raw            | "Raw clay"    | cold       | any_amount
  blush          | "Peach blush" | gentle     | bare
  sesame         | "Sesame"      | gentle     | dusted
  frost          | "Ash frost"   | gentle     | buried
  scarlet        | "Fire red"    | fierce     | bare
  amber          | "Amber"       | fierce     | dusted
  jade           | "Green glass" | fierce     | buried
  slumped        | "Slumped"     | ruinous    | any_amount
}

pub fn Finish.is_spoiled(self) -> Bool { self is :raw | :slumped }

// A finish that a buyer might ask for.
pub type Order = Finish where not it.is_spoiled()

pub fn finish_for(heat: Int, ash: Int) -> Finish {
  require heat >= 0 and ash >= 0

  // A pot gets the finish whose bands it's in, and it's never in the bands of two.
  claim every finish: Finish {
    (finish == result) == (finish.heat.has(heat) and finish.ash.has(ash))
  }

  // No amount of ash saves a pot that's too cold or too hot, and none spoils any other. The
  // figures are written out on purpose, as a check on the constants.
  claim result.is_spoiled() == (heat < 40 or heat >= 100)

  if heat < gentle_heat { return :raw }
  if heat >= ruinous_heat { return :slumped }
  is_fierce = heat >= fierce_heat
  if ash < light_ash {
    return if is_fierce { :scarlet } else { :blush }
  }

  if ash < thick_ash {
    return if is_fierce { :amber } else { :sesame }
  }

  if is_fierce { :jade } else { :frost }
}
