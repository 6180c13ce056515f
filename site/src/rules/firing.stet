// One night's firing: the woodpile, the sticks that have burnt, and what has reached each pot.
//
// No other file can write to a Firing, so the claims on its type hold whatever the page does.
import ./draft { Stick, Wood, dose }
import ./finish { Finish, finish_for, ruinous_heat }
import ./kiln { Load, Pot }

pub data Pile { pine: Size, oak: Size }

pub fn Pile.count(self, wood: Wood) -> Size {
  if wood == :pine { @pine } else { @oak }
}

pub fn Pile.is_empty(self) -> Bool { @pine == 0 and @oak == 0 }

// How a throw ends: where its stick stops, and the positions in the load of the pots that it chips.
pub data Landing { stick: Stick, chipped: List<Int> = [] }

// All that has happened to one pot.
pub data Record { heat: Int = 0, ash: Int = 0, is_chipped: Bool = false }
  where heat >= 0 and ash >= 0

pub fn Record.is_overheated(self) -> Bool { @heat >= ruinous_heat }

pub fn Record.finish(self) -> Finish {
  claim result.heat.has(@heat) and result.ash.has(@ash)
  claim (result == :slumped) == @is_overheated()

  finish_for(@heat, @ash)
}

pub type Firing {
  pub readonly load: Load,
  pub readonly supply: Pile,
  pub readonly pile: Pile,
  pub readonly in_air: Landing?,
  pub readonly burnt: List<Stick>,
  pub readonly records: List<Record>,
}
  // Every stick of the supply is in just one place: on the pile, in the air, or burnt.
  claim every wood: Wood {
    @supply.count(wood)
      == @pile.count(wood) + airborne(@in_air, wood) + @burnt.count(stick => stick.wood == wood)
  }
  // A pot's record counts each burnt stick once, from where it stopped, and counts nothing else.
  claim @records.size == @load.pots.size
  claim every i, pot in @load.pots {
    @records[i].heat == @burnt.sum(stick => dose(stick, pot.spot, @load.pots).heat)
      and @records[i].ash == @burnt.sum(stick => dose(stick, pot.spot, @load.pots).ash)
  }
  claim every method { keeps_the_past(old self, self) }

spec fn airborne(in_air: Landing?, wood: Wood) -> Int {
  if in_air is some(landing) and landing.stick.wood == wood { 1 } else { 0 }
}

// A burnt stick stays burnt where it lay, and a chipped or overheated pot stays that way.
pub spec fn keeps_the_past(before: Firing, after: Firing) -> Bool {
  after.load == before.load
    and after.supply == before.supply
    and after.burnt.size >= before.burnt.size
    and after.burnt[..before.burnt.size] == before.burnt
    and after.records.size == before.records.size
    and every i, was in before.records { keeps_damage(was, after.records[i]) }
}

spec fn keeps_damage(was: Record, now: Record) -> Bool {
  (if was.is_chipped { now.is_chipped }) and (if was.is_overheated() { now.is_overheated() })
}

pub fn Firing.new(load: Load, supply: Pile) -> Firing {
  claim result.load == load and result.supply == supply and result.pile == supply
  claim every record in result.records { record == Record {} }

  records = List.filled(load.pots.size, Record {})
  Firing { load, supply, pile: supply, in_air: none, burnt: [], records }
}

pub fn Firing.can_throw(self, wood: Wood) -> Bool { @in_air is none and @pile.count(wood) > 0 }

pub fn Firing.is_burnt_out(self) -> Bool {
  claim result == (@burnt.size == @supply.pine + @supply.oak)

  @pile.is_empty() and @in_air is none
}

// Takes a stick off the pile and puts it in the air. Returns false if that can't be done now.
pub fn Firing.throw(edit self, landing: Landing) -> Bool {
  claim result == (old @in_air is none and old @pile.count(landing.stick.wood) > 0)
  claim if result { @in_air == some(landing) } else { identical(self, old self) }
  claim @records == old @records and @burnt == old @burnt

  if not @can_throw(landing.stick.wood) { return false }
  match landing.stick.wood {
    :pine => @pile.pine -= 1
    :oak => @pile.oak -= 1
  }

  @in_air = landing
  true
}

// Lands the stick that's in the air, if there is one, and burns it there.
pub fn Firing.land(edit self) {
  claim @in_air is none and @pile == old @pile
  claim if old @in_air is some(landing) {
    @burnt == old @burnt + [landing.stick] and @records == (old self).records_after(landing)
  } else {
    identical(self, old self)
  }

  landing = @in_air else return
  @records = @records_after(landing)
  @burnt.push(landing.stick)
  @in_air = none
}

// The records as they'd be after this landing. The page shows this as a forecast, while aiming.
pub fn Firing.records_after(self, landing: Landing) -> List<Record> {
  claim result.size == @records.size
  claim every i, pot in @load.pots {
    result[i].heat == @records[i].heat + dose(landing.stick, pot.spot, @load.pots).heat
      and result[i].ash == @records[i].ash + dose(landing.stick, pot.spot, @load.pots).ash
      and result[i].is_chipped == (@records[i].is_chipped or landing.chipped.has(i))
  }

  List.filled_by(@records.size, i => {
    added = dose(landing.stick, @load.pots[i].spot, @load.pots)
    Record {
      heat: @records[i].heat + added.heat,
      ash: @records[i].ash + added.ash,
      is_chipped: @records[i].is_chipped or landing.chipped.has(i),
    }
  })
}

// Two pots with the same heat and ash get the same finish, whether or not either is chipped.
pub proof fn only_heat_and_ash_decide(one: Record, other: Record) {
  claim if one.heat == other.heat and one.ash == other.ash { one.finish() == other.finish() }
}
