import ./flight { Point }
import ./nights { NightNumber }
import ./stacking { Drop, after_checked_drops }

const tight_pack = nights.season[3]

// One stick: how it's thrown, and what happens just after it has left the hand.
data Turn { wood: Wood, x: u8, y: u8, hundredths: u8?, reloads: Bool }

fn take_turn(edit play: Play, turn: Turn) {
  play.choose_wood(turn.wood)
  play.aim_at(Point { x: F64(turn.x) * 4.0, y: F64(turn.y) * 1.2 })
  play.grab(:pointer(1), is_steady: turn.hundredths is none)
  for _ in 0..(turn.hundredths else 0) { play.advance(0.01) }
  play.let_go(:pointer(1))
}

fn reloaded(play: Play) -> Play { Logbook.of(play).replay() else panic("The firing was lost.") }

fn expect_reloads_change_nothing(night: Night, turns: [Turn], stops: Bool, drops: [Drop] = []) {
  load = after_checked_drops(night.load, drops)
  var straight = Play(night)
  straight.restack(load.places())
  var broken = reloaded(straight)
  expect broken.firing.load == load
  for i, turn in turns {
    take_turn(edit straight, turn)
    take_turn(edit broken, turn)
    if stops and i == turns.size - 1 {
      straight.end()
      broken.end()
    }

    if turn.reloads { broken = reloaded(broken) }
    straight.advance(6.0)
    broken.advance(6.0)
    expect broken.night == night and broken.firing == straight.firing
    expect broken.wood == straight.wood and broken.score() == straight.score()
  }
}

test "any throws give the same firing, with or without reloads while they're in the air" (
  number: NightNumber,
  turns: List<Turn>,
  stops: Bool,
) {
  expect_reloads_change_nothing(nights.season[number], turns, stops)
}

test "any throws at a restacked load give the same firing, with or without reloads" (
  number: NightNumber,
  drops: List<Drop>,
  turns: List<Turn>,
) {
  expect_reloads_change_nothing(nights.season[number], turns, false, drops: drops)
}

test "a reload after every stick changes nothing, down to the last of the wood" {
  turns = List.filled_by(24, i => Turn {
    wood: :pine,
    x: u8(20 + i % 5 * 50),
    y: u8(i * 10),
    hundredths: if i % 2 == 0 { none } else { u8(i * 10) },
    reloads: true,
  })

  for night in nights.season + [potluck.night(nights.seed_count - 1)] {
    expect_reloads_change_nothing(night, turns, false)
  }
}

test "a swing that wasn't let go costs nothing" {
  var play = Play(tight_pack)
  play.grab(:key)
  play.advance(0.75)
  expect reloaded(play).firing == Play(tight_pack).firing and reloaded(play).hold is none
}

test "a logbook that couldn't have been played gives no firing" {
  fair = Release { wood: :pine, mark: Spot { x: 80, y: 150 }, swing: 0.2 }
  book = Logbook {
    title: "First Fire",
    seed: none,
    releases: [fair],
    wood: :pine,
    is_stopped: false,
  }

  all_wood = Logbook { ..book, releases: List.filled(11, fair), is_stopped: true }
  expect book.replay() is not none and all_wood.replay() is not none
  for release in [
    Release { ..fair, wood: :oak },
    Release { ..fair, mark: Spot { x: 991, y: 150 } },
    Release { ..fair, mark: Spot { x: 80, y: 19 } },
    Release { ..fair, swing: 0.19 },
    Release { ..fair, swing: -20.0 },
    Release { ..fair, swing: 1e308 },
  ] {
    expect Logbook { ..book, releases: [fair, release, fair] }.replay() is none
  }

  for unfair in [
    Logbook { ..book, title: "Second Fire" },
    Logbook { ..book, title: potluck.title },
    Logbook { ..book, seed: 1 },
    Logbook { ..book, wood: :oak },
    Logbook { ..all_wood, is_stopped: false },
    Logbook { ..all_wood, releases: List.filled(12, fair) },
  ] {
    expect unfair.replay() is none
  }
}

test "a logbook whose stack breaks the rule gives no firing" {
  book = Logbook.of(Play(nights.season[0]))
  fair = [(180, 120), (380, 150), (380, 230), (380, 111), (164, 246)].list()
  expect with_places(book, fair).replay() is not none
  for (pot, place) in [(0, (280, 150)), (4, (163, 246)), (3, (380, 112)), (0, (380, 50))] {
    var unfair = copy fair
    unfair[pot] = place
    expect with_places(book, unfair).replay() is none
  }

  for miscounted in [[], fair[..4].list(), fair + [(980, 150)]] {
    expect with_places(book, miscounted).replay() is none
  }
}

fn with_places(book: Logbook, places: [(Int, Int)]) -> Logbook {
  Logbook { ..book, places: places.map(((x, y)) => Spot { x, y }) }
}

test "a logbook that was kept before pots could be moved has the night's own stack" {
  kept = `{"title":"Tight Pack","releases":[{"wood":"pine","mark":{"x":880,"y":290}}],`
    + `"wood":"oak","is_stopped":false}`
  play = json.decode<Logbook>(kept).replay() else panic("The firing was lost.")
  expect play.firing.load == tight_pack.load and play.firing.records[7].is_chipped
  expect json.encode(Logbook.of(play)) == kept
}
