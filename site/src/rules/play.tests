import ./firing { Pile }
import ./stacking { Drop }

fn new_play(pine: Size = 3, oak: Size = 0) -> Play {
  Play(Night { ..nights.season[0], supply: Pile { pine, oak } })
}

fn throw_after(edit play: Play, seconds: F64) {
  play.grab(:key)
  play.advance(seconds)
  play.let_go(:key)
}

test "the stick lands where the swing had got to, and burns only once it has" {
  var play = new_play()
  throw_after(edit play, 0.75)
  play.advance(0.5)
  expect play.firing.pile.pine == 2 and play.firing.burnt.is_empty()
  play.advance(0.5)
  expect play.firing.burnt.map(it => it.spot) == [Spot { x: 80, y: 145 }]
}

test "a quick tap costs no stick" {
  var play = new_play()
  throw_after(edit play, 0.1)
  expect play.firing.pile.pine == 3 and play.news == :let_go_too_soon and play.hold is none
}

test "a second finger neither restarts the swing nor lets it go" {
  var play = new_play()
  play.grab(:pointer(1))
  play.advance(0.5)
  play.grab(:pointer(2))
  play.let_go(:pointer(2))
  play.let_go(:key)
  expect play.hold == some(Hold { grip: :pointer(1), seconds: 0.5 })
}

test "a swing that's begun early waits for the last stick to land" {
  var play = new_play()
  throw_after(edit play, 0.75)
  play.grab(:key)
  for seconds in [0.5, 0.5, 0.5] { play.advance(seconds) }
  play.let_go(:key)
  expect play.firing.in_air?.stick.spot == some(Spot { x: 80, y: 80 })
}

test "when one wood runs out the stoker turns to the other, and can't turn back" {
  var play = new_play(pine: 1, oak: 1)
  throw_after(edit play, 0.75)
  play.choose_wood(:pine)
  expect play.wood == :oak
}

test "stopping early still burns the stick in the air, and allows no more" {
  var play = new_play()
  throw_after(edit play, 0.75)
  play.end()
  play.advance(2.0)
  throw_after(edit play, 0.75)
  expect not play.is_kiln_open()
  play.advance(3.0)
  expect play.is_kiln_open() and play.firing.burnt.size == 1 and play.firing.pile.pine == 2
}

type Gesture =
  | point(u8, u8)
  | choose_wood(Wood)
  | grab(Bool)
  | let_go(Bool)
  | cancel
  | pause(u8)
  | end
  | begin_stacking
  | move_pot(Drop)
  | put_pots_back
  | end_stacking

fn grip(is_key: Bool) -> Grip {
  if is_key { :key } else { :pointer(1) }
}

test "whatever the player does, just the sticks that were seen to fly are burnt" (
  gestures: List<Gesture>,
) {
  var play = new_play(pine: 2, oak: 2)
  for gesture in gestures {
    before = copy play
    match gesture {
      :point(x, y) => play.aim_at(Point { x: F64(x) * 4.0, y: F64(y) })
      :choose_wood(wood) => play.choose_wood(wood)
      :grab(is_key) => play.grab(grip(is_key))
      :let_go(is_key) => play.let_go(grip(is_key))
      :cancel => play.cancel()
      :end => play.end()
      :pause(hundredths) => play.advance(F64(hundredths) / 100.0)
      :begin_stacking => play.begin_stacking()
      :move_pot(drop) => move_pot(edit play, Int(drop.pot), drop.spot())
      :put_pots_back => play.put_pots_back()
      :end_stacking => play.end_stacking()
    }

    expect before.throws.is_empty() or play.firing.load == before.firing.load
  }

  play.end_stacking()
  play.advance(5.0)
  expect play.firing.burnt == play.throws.map(it => it.flight.landing.stick)
  expect play.has_stick() == (play.ended_at is none)
}

test "pots can be restacked until a stick is thrown or the stoking stops" {
  own = nights.season[0].load
  moved = own.with_pot_at(0, Spot { x: 180, y: 120 })
  var play = new_play()
  play.restack(moved.places())
  expect play.firing.load == moved and play.is_restacked() and not play.is_under_way()
  if each(false, true) { throw_after(edit play, 0.75) } else { play.end() }
  for _ in 0..2 {
    play.restack(own.places())
    expect play.firing.load == moved
    play.advance(2.0)
  }
}

fn move_pot(edit play: Play, pot: Int, spot: Spot) {
  play.choose_pot(pot)
  play.lift_pot(:key)
  play.carry_pot(:key, spot)
  play.set_pot_down(:key)
}

fn new_stacking() -> Play {
  var play = new_play()
  play.begin_stacking()
  play
}

test "nothing is thrown while stacking, even by a swing that had begun" {
  var play = new_play()
  play.grab(:key, is_steady: true)
  play.begin_stacking()
  play.let_go(:key)
  throw_after(edit play, 0.75)
  expect play.throws.is_empty() and play.forecast() == play.firing.records
  play.end_stacking()
  throw_after(edit play, 0.75)
  play.begin_stacking()
  expect play.throws.size == 1 and play.stacking is none
}

test "a load is restacked just while a pot is away from its own place" {
  var play = new_stacking()
  move_pot(edit play, 4, Spot { x: 280, y: 150 })
  expect play.stacking == some(:let_go(4, :refused(:off_shelf))) and not play.is_restacked()
  move_pot(edit play, 4, Spot { x: 140, y: 270 })
  expect play.firing.load.pots[4].spot == Spot { x: 164, y: 246 } and play.is_restacked()
  move_pot(edit play, 4, Spot { x: 980, y: 150 })
  expect not play.is_restacked()
    and play.stacking == some(:let_go(4, :stands(Spot { x: 980, y: 150 })))
}

test "only what lifted a pot can carry it, set it down or back out, and no other can be chosen" {
  var play = new_stacking()
  play.lift_pot(:pointer(1))
  play.carry_pot(:pointer(1), Spot { x: 180, y: 60 })
  move_pot(edit play, 1, Spot { x: 380, y: 60 })
  play.back_out(:pointer(2))
  play.set_pot_down(:pointer(2))
  expect not play.is_restacked()
  play.set_pot_down(:pointer(1))
  expect play.firing.load == play.night.load.with_pot_at(0, Spot { x: 180, y: 60 })
}

test "two pots are shown as they'd stand, but only change places when the carried one is let go" {
  var play = new_stacking()
  own = play.night.load
  changed = own.with_pot_at(0, Spot { x: 980, y: 150 }).with_pot_at(4, Spot { x: 180, y: 150 })
  play.choose_pot(4)
  play.lift_pot(:key)
  play.carry_pot(:key, Spot { x: 190, y: 160 })
  expect play.shown_load() == changed and play.firing.load == own
  play.carry_pot(:key, Spot { x: 190, y: 240 })
  expect play.shown_load() == own.with_pot_at(4, Spot { x: 190, y: 240 })
  play.carry_pot(:key, Spot { x: 190, y: 160 })
  play.set_pot_down(:key)
  expect play.firing.load == changed and play.stacking?.chosen() == some(4)
}
