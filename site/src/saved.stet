// What the browser keeps between visits, and what a tab keeps across a reload.
import json { Json }
import storage
import ./rules/logbook { Logbook }
import ./rules/market { Stars }
import ./rules/nights { Night }
import ./rules/play { Score }

// The most stars that each night has earned, by its title.
data Ledger { best: Map<Text, Stars> = Map() }
Ledger is Json

fn Ledger.stars(self, title: Str) -> Stars { @best.get(title) else 0 }

fn Ledger.enter(edit self, score: Score) {
  // A night keeps the better of its scores, and no other night's stars change.
  claim @best.get(score.title) == some(max(score.stars, old @best.get(score.title) else 0))
  claim every title: Text {
    title == score.title or @best.get(title) == old @best.get(title)
  }

  @best[score.title] = max(score.stars, @stars(score.title))
}

live ledger = storage.slot("ledger", Ledger {})

// This has a slot of its own, so that a tab with an older page can't drop it when it saves a score.
live restacked_ledger = storage.slot("restacked ledger", Ledger {})
live steady_hand = storage.slot("steady hand", false)
live sound = storage.slot("sound", true)

pub live is_steady = @steady_hand.value
pub live has_sound = @sound.value

pub fn set_steady(is_on: Bool) { @steady_hand.set(is_on) }
pub fn set_sound(is_on: Bool) { @sound.set(is_on) }

pub fn best_stars(title: Str) -> Stars { @ledger.value.stars(title) }
pub fn best_restacked_stars(title: Str) -> Stars { @restacked_ledger.value.stars(title) }

pub fn record(score: Score) {
  if score.is_restacked {
    @restacked_ledger.change(it => it.enter(score))
  } else {
    record_own(score)
  }
}

// This is the only way in which a night's own stars change.
fn record_own(score: Score) {
  proved require not score.is_restacked

  @ledger.change(it => it.enter(score))
}

// Someone who comes back goes on from the first night that has no stars, at any stack.
pub fn next_night() -> Night {
  nights.season.first_where(
    night => best_stars(night.title) + best_restacked_stars(night.title) == 0
  ) else nights.season[0]
}

pub const logbook_key = "firing"

pub fn logbook() -> Logbook? {
  json.try_decode<Logbook>(try Storage.get(:session, logbook_key))
}

pub fn keep(book: Logbook) {
  // If there's no room, the last logbook has to go, or a reload would undo the throws since then.
  if not Storage.set(:session, logbook_key, json.encode(book)) {
    _ = Storage.set(:session, logbook_key, none)
  }
}
