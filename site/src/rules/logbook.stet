// What's kept of a firing, and how the firing is had back from that.
//
// A logbook has only what the player did. The pots and the pile come from playing it again, with
// the player's own moves, so no logbook can give a firing that the rules wouldn't.
import json { Json }
import ./draft { Wood }
import ./flight { point_at }
import ./kiln { Spot }
import ./market
import ./nights { Night, Seed }
import ./play { Play, Release }
import ./potluck

// This many seconds is long enough for a stick to land and burn out, and for the kiln to cool.
const long_pause = 10.0

// Nobody has held a stick for thirty years, and a far longer swing would overflow the clock.
const impossible_swing = 1e9

pub data Logbook {
  title: Text,
  seed: Seed?,
  // Where each pot stands, or none for the night's own stack.
  places: List<Spot>? = none,
  releases: List<Release>,
  // The one that's chosen for the next throw.
  wood: Wood,
  is_stopped: Bool,
}

Logbook is Json { is_saved = true }

pub fn Logbook.of(play: Play) -> Logbook {
  Logbook {
    title: play.night.title,
    seed: play.night.seed,
    places: if play.is_restacked() { play.firing.load.places() } else { none },
    releases: play.throws.map(it => it.release),
    wood: play.wood,
    // Throwing the last stick stops the stoking, though the night only ends when it lands.
    is_stopped: play.ended_at is not none or play.firing.pile.is_empty(),
  }
}

fn Logbook.night(self) -> Night? {
  if @seed is some(seed) { return potluck.night(seed) }
  nights.season.first_where(night => night.title == @title)
}

// The firing as it stands once its sticks have burnt, or none if it couldn't have been played.
pub fn Logbook.replay(self) -> Play? {
  // Just the sticks that were written down have been thrown, and each has burnt.
  claim if result is some(play) {
    Logbook.of(play) == self and play.firing.burnt.size == @releases.size
  }

  var play = Play(try @night())
  if @places is some(places) { play.restack(places) }
  first_mark = play.mark
  for release in @releases {
    if release.swing is some(seconds) and seconds >= impossible_swing { return none }
    throw_again(edit play, release)
  }

  play.choose_wood(@wood)
  play.aim_at(point_at(first_mark))
  if @is_stopped { play.end() }
  play.advance(long_pause)

  // A move that the rules refused is missing from the new logbook.
  if play.firing.in_air is none and Logbook.of(play) == self { play } else { none }
}

fn throw_again(edit play: Play, release: Release) {
  play.choose_wood(release.wood)
  play.aim_at(point_at(release.mark))
  play.grab(:key, is_steady: release.swing is none)
  if release.swing is some(seconds) { play.advance(seconds) }
  play.let_go(:key)
  play.advance(long_pause)
}

// The same throws at the same stack give the same pots, pile, coins and stars, however the time
// between them was spent. So a firing that's replayed is the one that was written down.
pub proof fn same_throws_same_firing(one: Play, other: Play) {
  require one.night == other.night and one.firing.in_air is none and other.firing.in_air is none
  require Logbook.of(one).places == Logbook.of(other).places
  require Logbook.of(one).releases == Logbook.of(other).releases
  claim one.firing == other.firing
  claim market.takings(one.firing) == market.takings(other.firing)
  claim market.stars(one.firing) == market.stars(other.firing)
}
