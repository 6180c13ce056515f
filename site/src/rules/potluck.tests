import ./firing { Firing }
import ./flight { fly }
import ./market

test "the potter's throws fill every order of a potluck, with three sticks to spare" {
  set_time_limit(2m)
  for seed in 0..12 {
    (night, throws) = planned_night(seed)
    var firing = Firing(night.load, night.supply)
    for throw in throws {
      expect firing.throw(fly(throw.wood, throw.toss, night.load).landing)
      firing.land()
    }

    expect market.stars(firing) == 3 and firing.pile == Pile { pine: 2, oak: 1 }
    nights.expect_sound_stacking(night.load)
  }
}
