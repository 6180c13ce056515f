// The state of the night that's being played.
import ./rules/firing { Firing }
import ./rules/nights { Night }

pub var night: Night = nights.season[0]
pub var firing = Firing(@night.load, @night.supply)
