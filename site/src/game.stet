// The night that's being played, and all the ways in which it changes. saved.stet has the stars and
// the settings, and the views keep what only they need, such as a drag or an open dialog.
import browser
import router
import storage
import widgets/dialog
import ./rules/draft { Wood }
import ./rules/firing { Firing }
import ./rules/flight { Point }
import ./rules/grip { Grip }
import ./rules/kiln { Spot }
import ./rules/logbook { Logbook }
import ./rules/market
import ./rules/nights { Night }
import ./rules/play { Play }
import ./rules/potluck
import ./saved
import ./sound/cues
import ./sound/speaker

pub var play = first_play()
pub live firing = @play.firing
pub live forecast = @play.forecast()
pub live is_stacking = @play.stacking is not none
pub live shown_pots = @play.shown_load().pots

live book = Logbook.of(@play)

fn first_play() -> Play { saved.logbook()?.replay() else Play(saved.next_night()) }

// A stick is written down as it leaves the hand, so it burns even if the page goes while it flies.
task keep_firing {
  restart on @book

  saved.keep(@book)
}

// Back can wake this page as it was left, after the tab has played on in a later one.
live later_pages = storage.watch(saved.logbook_key, on.outside_change: catch_up())

fn catch_up() {
  if saved.logbook() is some(kept) and kept != @book { @play = first_play() }
}

pub fn advance(seconds: F64) {
  was_open = @play.is_kiln_open()
  @play.advance(seconds)

  // A dawn that's shown by a reload doesn't ring, since the browser would hold the bells back until
  // the next throw.
  if @play.is_kiln_open() and not was_open { speaker.play(cues.of_dawn(market.stars(@firing))) }
}

pub fn choose_wood(wood: Wood) { @play.choose_wood(wood) }
pub fn aim_at(point: Point) { @play.aim_at(point) }
pub fn grab(grip: Grip) { @play.grab(grip, is_steady: saved.is_steady) }
pub fn cancel() { @play.cancel() }
pub fn back_out(grip: Grip) { @play.back_out(grip) }

pub fn let_go(grip: Grip) {
  thrown = @play.throws.size
  @play.let_go(grip)
  if @play.throws.get(thrown) is some(throw) { speaker.play(cues.of_throw(throw.flight)) }
}

pub fn begin_stacking() {
  @play.begin_stacking()
  focus_kiln()
}

pub fn put_pots_back() {
  @play.put_pots_back()
  focus_kiln()
}

pub fn end_stacking() {
  @play.end_stacking()
  focus_kiln()
}

pub fn choose_pot(pot: Int) { @play.choose_pot(pot) }
pub fn lift_pot(grip: Grip) { @play.lift_pot(grip) }
pub fn carry_pot(grip: Grip, spot: Spot) { @play.carry_pot(grip, spot) }
pub fn set_pot_down(grip: Grip) { @play.set_pot_down(grip) }

pub fn start_again() { switch_to(@play.night, places: @play.firing.load.places()) }

// Asks first, if that would throw away a firing that has begun. Without `places`, the night has its
// own stack.
pub action switch_to(night: Night, places: List<Spot>? = none) {
  skip if running

  cancel()
  if @play.is_under_way()
      and not await dialog.confirm(
        "Abandon this firing?",
        accept: "Abandon",
        decline: "Keep stoking",
      ) {
    return focus_kiln()
  }

  start(night, places else night.load.places())
}

fn start(night: Night, places: [Spot]) {
  @play = Play(night)
  @play.restack(places)
  focus_kiln()
}

// Gives the kiln the focus, so that Space goes to the game and not to the button that was last
// pressed. `Window.focus` waits until the kiln is on the page and any dialog has closed, but it
// also scrolls the kiln into view, which would move the picture under a pointer that's on it.
pub fn focus_kiln(may_scroll: Bool = true) {
  if may_scroll {
    Window.focus("kiln")
  } else {
    document.element("canvas#kiln").focus(prevent_scroll: true)
  }
}

// Closing the tab would abandon the firing too, and the browser can't tell that from a reload.
task ask_before_leaving {
  run while @play.is_under_way()

  await router.ask_before_leaving("Abandon this firing?")
}

pub fn new_potluck() -> Night { potluck.night(Random.below(nights.seed_count)) }

task keep_score {
  run while @play.is_over()

  if @play.score() is some(score) { saved.record(score) }
}

// Asks first, if the rest of the wood might still raise a pot's price.
pub action wait_for_dawn() {
  skip if running

  cancel()
  so_far = @play.firing
  is_done = so_far.pile.is_empty() or market.pots_to_improve(so_far) == 0
  if is_done or await agrees_to_stop(so_far) { @play.end() } else { focus_kiln() }
}

fn agrees_to_stop(so_far: Firing) -> Bool {
  // What it tells the player has to be true.
  proved require market.pots_to_improve(so_far) != 0 and not so_far.pile.is_empty()

  pots = market.pots_to_improve(so_far)
  await dialog.confirm(
    "Stop stoking?",
    detail: "{pots.with_noun("pot", "pots")} might yet fetch more, and you still have wood.",
    accept: "Stop",
    decline: "Keep stoking",
  )
}

// A key or a button that's let go in another window is never reported.
task cancel_on_leaving {
  loop {
    await Window.wait_for(["blur"])
    cancel()
  }
}
