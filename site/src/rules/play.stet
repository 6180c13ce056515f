// A night as it's played: the aim, the swing and the stick in the air, as time passes.
//
// The moves of stacking come last. They're here because only this file can change a Play, and they
// leave the choosing and the carrying to handling.stet.
import json { Json }
import ./aim
import ./draft { Wood }
import ./firing { Firing, Record, keeps_the_past }
import ./flight { Flight, Point, fly, hits }
import ./grip { Grip }
import ./handling { Carried, Stacking }
import ./kiln { Load, Spot }
import ./market { Stars }
import ./nights { Night }
import ./stacking { Fit, has_same_pots, is_well_stacked }

// A press that's shorter than this is taken for a slip, and costs no stick.
const shortest_hold = 0.2

// The seconds from the end of the stoking until the sky lightens, and until the pots come out.
const first_light = 1.6
const full_light = 3.8
const opening = 5.2

// With a steady hand there's no swing, and the stick is thrown right at the mark.
pub data Hold { grip: Grip, is_steady: Bool = false, seconds: F64 = 0.0 }

// All that the player does to decide a flight. `swing` is the seconds for which the stick was held,
// and is none with a steady hand.
pub data Release { wood: Wood, mark: Spot, swing: F64? }
Release is Json

fn Release.flight(self, load: Load) -> Flight {
  toss = if @swing is some(seconds) { aim.swung_at(@mark, seconds) } else { aim.straight_at(@mark) }
  fly(@wood, toss, load)
}

// A throw that has been made, and the time when it was.
pub data Throw { release: Release, flight: Flight, at: F64 }

pub fn Throw.step(self, clock: F64) -> Size {
  ((clock - @at) * flight.steps_per_second).to_int_clamped(0, 1_000_000)
}

pub fn Throw.lands_at(self) -> F64 { @at + F64(@flight.path.size) / flight.steps_per_second }

// The last thing that the player should be told of.
pub type News = nothing | let_go_too_soon | landed(spot: Spot, before: List<Record>)

// `night` has the night's own stack, and `firing` has the pots where they now stand.
//
// The claims in this file write out figures such as 0.2 and 5.2 on purpose, so that a slip in one
// of the constants above is caught.
pub type Play {
  pub readonly night: Night,
  pub readonly firing: Firing,
  pub readonly wood: Wood = :pine,
  pub readonly mark: Spot = Spot { x: 80, y: 150 },
  pub readonly hold: Hold? = none,
  pub readonly stacking: Stacking? = none,
  pub readonly throws: List<Throw> = [],
  pub readonly news: News = :nothing,
  // How far up the kiln the stoker is. She takes a moment to run from one port to the next.
  pub readonly stoker_x: F64 = F64(kiln.ports[0]),
  // The seconds since the night began.
  pub readonly clock: F64 = 0.0,
  // The time when the last stick landed, or when the player chose to stop.
  pub readonly ended_at: F64? = none,
}
  claim @firing.supply == @night.supply
  // The night's pots are all there, each wholly on a shelf and clear of the others.
  claim has_same_pots(@firing.load, @night.load) and is_well_stacked(@firing.load)
  claim stacking.is_sound(@firing.load) and stacking.is_sound(@night.load)
  claim not @night.load.pots.is_empty()
  // Stacking comes before the first throw, and no stick can be held during it.
  claim if @stacking is not none { @throws.is_empty() and @ended_at is none and @hold is none }
  claim if @stacking is some(it) { 0 <= it.chosen() < @firing.load.pots.size }
  // The page draws `throws`. Each of them is burnt once, in turn, and no other stick is.
  claim @throws.size == @firing.burnt.size + (if @firing.in_air is none { 0 } else { 1 })
  claim every i, stick in @firing.burnt { stick == @throws[i].flight.landing.stick }
  claim if @firing.in_air is some(landing) { landing == @throws[@throws.size - 1].flight.landing }
  // A flight depends on how its stick was let go, and not on when.
  claim every throw in @throws { identical(throw.flight, throw.release.flight(@firing.load)) }
  claim every throw in @throws {
    if throw.release.swing is some(seconds) { not (seconds < 0.2) }
  }
  // A pot is chipped just if a stick that has landed was seen to fly into it.
  claim every throw in @throws {
    every pot: Int {
      throw.flight.landing.chipped.has(pot) == hits(throw.flight.path, pot, @firing.load)
    }
  }
  claim every pot, record in @firing.records {
    record.is_chipped
      == any i in 0..@firing.burnt.size { hits(@throws[i].flight.path, pot, @firing.load) }
  }
  // Once a stick has been thrown or the stoking has stopped, no pot moves and none is mended.
  claim every method {
    (old @throws.is_empty() and old @ended_at is none) or keeps_the_past(old @firing, @firing)
  }
  // Before that, only stacking moves one.
  claim every method except [restack, put_pots_back, set_pot_down] {
    keeps_the_past(old @firing, @firing)
  }
  claim every method { keeps_its_throws(old self, self) }
  claim every method { stays_ended(old self, self) }
  // Only letting go throws a stick, and only the passing of time lands one.
  claim every method except [let_go] { @throws.size == old @throws.size }
  claim every method except [advance, land] { @firing.burnt == old @firing.burnt }

// A throw that has been made is never changed or taken back, and nor is the night changed.
spec fn keeps_its_throws(before: Play, after: Play) -> Bool {
  after.night == before.night
    and after.throws.size >= before.throws.size
    and every i, throw in before.throws { identical(after.throws[i], throw) }
}

// Once the stoking has stopped nothing more is thrown, and once the last stick has burnt, nothing
// changes.
spec fn stays_ended(before: Play, after: Play) -> Bool {
  if before.ended_at is not none {
    identical(after.ended_at, before.ended_at)
      and after.throws.size == before.throws.size
      and (if before.firing.in_air is none { after.firing == before.firing })
  }
}

pub fn Play.new(night: Night) -> Play {
  require stacking.is_sound(night.load) and not night.load.pots.is_empty()
  claim result.night == night and result.throws.is_empty() and result.ended_at is none
  claim result.firing.load == night.load

  Play { night, firing: Firing(night.load, night.supply) }
}

pub fn Play.has_stick(self) -> Bool {
  @ended_at is none and @stacking is none and @firing.pile.count(@wood) > 0
}

pub fn Play.choose_wood(edit self, wood: Wood) {
  if @firing.pile.count(wood) > 0 { @wood = wood }
}

pub fn Play.aim_at(edit self, point: Point) { @mark = aim.mark_near(point) }

// How far up the kiln the port in use is.
pub fn Play.port_x(self) -> F64 { F64(kiln.ports[aim.port_for(@mark)]) }

// The flight that letting go would start, or else the one that would stop right on the mark.
pub fn Play.next_flight(self) -> Flight? {
  if not @has_stick() or @firing.in_air is not none { return none }
  @next_release().flight(@firing.load)
}

fn Play.next_release(self) -> Release {
  swing = if @hold is some(hold) and not hold.is_steady { some(hold.seconds) } else { none }
  Release { wood: @wood, mark: @mark, swing }
}

// The records as they'd be after the stick that's in the air, or else after the next one.
pub fn Play.forecast(self) -> List<Record> {
  if @firing.in_air is some(landing) { return @firing.records_after(landing) }
  if @next_flight() is some(flight) {
    @firing.records_after(flight.landing)
  } else {
    @firing.records
  }
}

pub fn Play.grab(edit self, grip: Grip, is_steady: Bool = false) {
  if @hold is none and @has_stick() { @hold = Hold { grip, is_steady } }
}

// Puts the stick down unthrown, or returns a carried pot.
pub fn Play.cancel(edit self) {
  @hold = none
  if edit @stacking is some(it) { it.return_pot() }
}

// Does that only if this is what's holding it.
pub fn Play.back_out(edit self, grip: Grip) {
  if @hold?.grip == grip or @carried()?.grip == grip { @cancel() }
}

pub fn Play.let_go(edit self, grip: Grip) {
  // A stick that has been held for long enough is thrown, if there's one to throw.
  spec was_held =
    old @hold is some(held) and held.grip == grip and (held.is_steady or not (held.seconds < 0.2))
  spec is_thrown = was_held and old @ended_at is none and old @firing.can_throw(@wood)
  claim @throws.size == old @throws.size + (if is_thrown { 1 } else { 0 })

  // It's of the chosen wood, and sets off now on the flight that the player was shown.
  claim if is_thrown and @throws.last() is some(throw) {
    throw.flight.landing.stick.wood == old @wood
      and identical(throw.at, @clock)
      and identical(some(throw.flight), (old self).next_flight())
  }

  hold = @hold else return
  if hold.grip != grip { return }
  release = @next_release()
  if hold.seconds < shortest_hold and not hold.is_steady {
    @news = :let_go_too_soon
  } else if @next_flight() is some(flight) and @firing.throw(flight.landing) {
    @throws.push(Throw { release, flight, at: @clock })
    @news = :nothing
    if not @has_stick() { @choose_wood(@wood.other()) }
  }

  @hold = none
}

pub fn Play.advance(edit self, seconds: F64) {
  // A stick burns as soon as its flight is over, and not before.
  claim identical(@clock, old @clock + seconds)
  claim if old @firing.in_air is not none {
    (@firing.in_air is none) == every throw in @throws { throw.lands_at() <= @clock }
  }

  // The night ends by itself when the last of the wood has burnt.
  claim if old @ended_at is none {
    (@ended_at is not none) == (old @firing.in_air is not none and @firing.is_burnt_out())
  }

  @clock += seconds
  @stoker_x += (@port_x() - @stoker_x) * min(seconds * 14.0, 1.0)

  // A swing waits for the stick before it to land.
  if @firing.in_air is none {
    if edit @hold is some(hold) { hold.seconds += seconds }
  } else if @throws.all(it => it.lands_at() <= @clock) {
    @land()
  }
}

fn Play.land(edit self) {
  landing = @firing.in_air else return
  @news = :landed(landing.stick.spot, @firing.records)
  @firing.land()
  if @firing.is_burnt_out() { @end() }
}

// Stops the stoking. A stick that's already in the air still lands and burns.
pub fn Play.end(edit self) {
  claim @ended_at is not none and @firing == old @firing

  @hold = none
  @stacking = none
  if @ended_at is none { @ended_at = @clock }
}

// This goes from 0 at night to 1 at dawn.
pub fn Play.daylight(self) -> F64 {
  ended_at = @ended_at else return 0.0
  ((@clock - ended_at - first_light) / (full_light - first_light)).clamp(0.0, 1.0)
}

// Whether the records are final.
pub fn Play.is_over(self) -> Bool {
  claim result == (@ended_at is not none and @firing.burnt.size == @throws.size)

  @ended_at is not none and @firing.in_air is none
}

// Whether leaving now would throw away sticks that have been thrown.
pub fn Play.is_under_way(self) -> Bool {
  claim result == (@firing.pile != @night.supply and @score() is none)

  not @throws.is_empty() and not @is_over()
}

// What a night has earned. Other files can't make one, so `Play.score` is the only way to get one.
pub type Score {
  pub readonly title: Text,
  pub readonly is_restacked: Bool,
  pub readonly stars: Stars,
}

pub fn Play.score(self) -> Score? {
  // There's no score until the stoking has stopped, and every stick that was thrown has burnt.
  claim (result is not none) == (@ended_at is not none and @firing.burnt.size == @throws.size)
  claim if result is some(score) {
    score.title == @night.title
      and score.stars == market.stars(@firing)
      and score.is_restacked == (@firing.load != @night.load)
  }

  if not @is_over() { return none }
  Score { title: @night.title, is_restacked: @is_restacked(), stars: market.stars(@firing) }
}

pub fn Play.is_kiln_open(self) -> Bool {
  // The pots come out just when the kiln has had time to cool and the night has its score, which it
  // never has while a stick has yet to burn.
  claim result == (@score() is not none and @ended_at is some(end) and @clock >= end + 5.2)

  @is_over() and @ended_at is some(ended_at) and @clock >= ended_at + opening
}

pub fn Play.can_stack(self) -> Bool { @throws.is_empty() and @ended_at is none }

// Whether any pot is away from its own place.
pub fn Play.is_restacked(self) -> Bool {
  claim result == any i, pot in @night.load.pots { @firing.load.pots[i].spot != pot.spot }

  @firing.load != @night.load
}

pub fn Play.advice(self) -> Str {
  if @is_restacked() {
    "Your own stack. There may be no way to fill every order."
  } else {
    @night.advice
  }
}

// Stands the pots at these places, unless that would break the rule or the firing has begun.
pub fn Play.restack(edit self, places: [Spot]) {
  if @can_stack() and stacking.restacked(@night.load, places) is some(load) {
    @firing = Firing(load, @night.supply)
  }
}

pub fn Play.begin_stacking(edit self) {
  if not @can_stack() { return }
  @hold = none
  @news = :nothing
  @stacking = :resting(0)
}

pub fn Play.end_stacking(edit self) { @stacking = none }

pub fn Play.put_pots_back(edit self) {
  claim if old @stacking is not none { @firing.load == @night.load and @carried() is none }

  chosen = @stacking?.chosen() else return
  @firing = Firing(@night.load, @night.supply)
  @stacking = :resting(chosen)
}

pub fn Play.carried(self) -> Carried? { (try @stacking).carried() }

pub fn Play.choose_pot(edit self, pot: Int) {
  if edit @stacking is some(it) { it.choose(@firing.load, pot) }
}

pub fn Play.lift_pot(edit self, grip: Grip) {
  if edit @stacking is some(it) { it.lift(@firing.load, grip) }
}

pub fn Play.carry_pot(edit self, grip: Grip, spot: Spot) {
  if edit @stacking is some(it) { it.carry(grip, spot) }
}

// What would become of the carried pot, if it were let go now.
pub fn Play.next_fit(self) -> Fit? {
  carried = try @carried()
  stacking.fit(@firing.load, carried.pot, carried.spot)
}

// The load as it's drawn: as it would stand if a carried pot were let go, or else with that pot
// where it's being held.
pub fn Play.shown_load(self) -> Load {
  // Only a carried pot, and one that it would change places with, are away from their places.
  claim has_same_pots(result, @firing.load)
  claim every i, pot in @firing.load.pots {
    result.pots[i] == pot or @carried()?.pot == some(i) or @next_fit() == some(:changes_places(i))
  }

  carried = @carried() else return @firing.load
  match @next_fit() {
    some(:stands(spot)) => @firing.load.with_pot_at(carried.pot, spot)
    some(:changes_places(other)) => @firing.load.with_places_changed(carried.pot, other)
    else => @firing.load.with_pot_at(carried.pot, carried.spot)
  }
}

pub fn Play.set_pot_down(edit self, grip: Grip) {
  // The pot stands in its new place, changes places with one other, or goes back. No third moves.
  spec found = if old @carried()?.grip == grip { (old self).next_fit() } else { none }
  claim match (old @stacking?.chosen(), found) {
    (some(chosen), some(:stands(spot))) =>
      @firing.load == (old @firing.load).with_pot_at(chosen, spot)
    (some(chosen), some(:changes_places(other))) =>
      @firing.load == (old @firing.load).with_places_changed(chosen, other)
    else => @firing == old @firing
  }

  // That's what the player was shown and is then told, and the same pot stays chosen.
  claim if found is some(it) and old @stacking is some(before) {
    (it is :refused(_) or @firing.load == (old self).shown_load())
      and @stacking == some(:let_go(before.chosen(), it))
  }

  carried = @carried() else return
  if carried.grip != grip { return }
  outcome = @next_fit() else return
  if outcome is not :refused(_) { @firing = Firing(@shown_load(), @night.supply) }
  @stacking = :let_go(carried.pot, outcome)
}
