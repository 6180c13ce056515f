// What the browser keeps between visits.
import json { Json }
import storage
import ./rules/market { Stars }
import ./rules/nights { Night }

// The most stars that each night has earned, by its title.
data Ledger { best: Map<Text, Stars> = Map() }
Ledger is Json

live ledger = storage.slot("ledger", Ledger {})
live steady_hand = storage.slot("steady hand", false)
live sound = storage.slot("sound", true)

pub live is_steady = @steady_hand.value
pub live has_sound = @sound.value

pub fn set_steady(is_on: Bool) { @steady_hand.set(is_on) }
pub fn set_sound(is_on: Bool) { @sound.set(is_on) }

pub fn best_stars(title: Str) -> Stars { @ledger.value.best.get(title) else 0 }

pub fn record(night: Night, stars: Stars) {
  title = night.title
  @ledger.change(it => it.best[title] = max(stars, it.best.get(title) else 0))
}

// Someone who comes back goes on from the first night that has no stars.
pub fn next_night() -> Night {
  nights.season.first_where(night => best_stars(night.title) == 0) else nights.season[0]
}
