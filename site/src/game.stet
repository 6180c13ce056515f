// The page's state, and all the ways in which it changes.
import widgets/dialog
import ./rules/draft { Wood }
import ./rules/flight { Point }
import ./rules/market
import ./rules/nights
import ./rules/play { Grip, Play }

pub var play = Play(nights.season[0])
pub live firing = @play.firing
pub live forecast = @play.forecast()

pub fn advance(seconds: F64) { @play.advance(seconds) }
pub fn choose(wood: Wood) { @play.choose(wood) }
pub fn aim_at(point: Point) { @play.aim_at(point) }
pub fn grab(grip: Grip) { @play.grab(grip) }
pub fn let_go(grip: Grip) { @play.let_go(grip) }
pub fn put_down() { @play.put_down() }

pub fn start_again() { @play = Play(@play.night) }

// Asks first, if there are orders that the rest of the wood might still fill.
pub action wait_for_dawn() {
  skip if running

  put_down()
  open = market.orders_open(@play.firing)
  if open == 0
      or await dialog.confirm(
        "Stop stoking?",
        detail: "{open.with_noun("order isn't", "orders aren't")} filled yet, and you still have wood.",
        accept: "Stop",
        decline: "Keep stoking",
      ) {
    @play.end()
  }
}

// A key or a button that's let go in another window is never reported.
task put_down_on_leaving {
  loop {
    await Window.wait_for(["blur"])
    put_down()
  }
}
