// A line that says what to do, and then what each throw did.
import ../game
import ../rules/firing { Record }
import ../rules/handling { Stacking }
import ../rules/market
import ../rules/play { Play }
import ../rules/stacking { Refusal }
import ../saved

pub view News() {
  <p class="news" role="status">{describe(game.play)} {outlook(game.play)}</p>
}

fn describe(play: Play) -> Text {
  if play.stacking is some(it) { return describe_stacking(play, it) }
  if play.ended_at is not none and play.news is not :landed(_, _) { return "" }
  match play.news {
    :nothing if play.throws.is_empty() and saved.is_steady =>
      "Point between the shelves, and click or tap to throw."
    :nothing if play.throws.is_empty() =>
      "Point between the shelves, press and hold, and let go as the ring crosses your mark."
    :nothing => ""
    :let_go_too_soon => "Hold on a little longer, and let go as the ring crosses your mark."
    :landed(spot, _) if not spot.is_in_kiln() =>
      "That stick fell outside, and burns there for nothing."
    :landed(_, before) => describe_changes(before, play.firing.records)
  }
}

fn describe_stacking(play: Play, now: Stacking) -> Text {
  if now is :let_go(_, :refused(refusal)) { return explain(refusal) }
  number = now.chosen() + 1
  if now is :let_go(_, :changes_places(other)) {
    return "Pots {min(number, other + 1)} and {max(number, other + 1)} changed places."
  }

  match play.next_fit() {
    none => "Drag a pot to move it. Or choose with A and D, and lift pot {number} with Space."
    some(:stands(_)) => "Pot {number} can stand here."
    some(:changes_places(other)) => "Pot {number} would change places with pot {other + 1}."
    some(:refused(_)) => "Pot {number} can't stand here."
  }
}

fn explain(refusal: Refusal) -> Text {
  match refusal {
    :off_shelf => "That's not on a shelf."
    :shelf_full => "That shelf is full."
    :too_close(pot) => "That's too close to pot {pot + 1}."
    :too_wide(pot, other) => "Pot {pot + 1} is too wide for pot {other + 1}'s place."
  }
}

fn outlook(play: Play) -> Str {
  if play.ended_at is not none { return " The fire dies down, and the kiln cools." }
  if market.pots_to_improve(play.firing) == 0 {
    " No order needs more wood, so wait for dawn."
  } else {
    ""
  }
}

fn describe_changes(before: [Record], after: [Record]) -> Text {
  reached = pots_where(before, after, (was, now) => now.heat > was.heat or now.ash > was.ash)
  chipped = pots_where(before, after, (was, now) => now.is_chipped and not was.is_chipped)
  ruined = pots_where(before, after, (was, now) => now.is_overheated() and not was.is_overheated())
  var text = "That stick reached {reached else "no pots"}."
  if chipped is some(pots) { text.add(" It chipped {pots}.") }
  if ruined is some(pots) { text.add(" It overheated {pots}.") }
  text
}

// Names the pots that changed in some way, as in "pots 1, 2 and 4".
fn pots_where(before: [Record], after: [Record], changed: fn(Record, Record) -> Bool) -> Text? {
  var numbers = List<Text>()
  for i, now in after {
    if changed(before[i], now) { numbers.push("{i + 1}") }
  }

  last = try numbers.pop()
  if numbers.is_empty() { "pot {last}" } else { "pots {numbers.join(", ")} and {last}" }
}
