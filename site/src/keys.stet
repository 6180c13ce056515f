// Playing by keyboard.
import page
import widgets/shortcuts { Command, Keys }
import ./game
import ./rules/aim
import ./rules/flight { Point, point_at }
import ./rules/handling { Stacking }

const fine_step = 10.0

pub type Move = nudge(Point) | change_port(is_uphill: Bool) | swing | change_wood | stop_swing
pub type StackingMove = carry(Point) | choose_pot(step: Int) | lift_or_set_down | return_pot

// style.css turns the picture in just these windows, so that the kiln climbs up the screen. The
// canvas can't be asked instead, since the help lists the keys at dawn too.
const upright_window = "(width < 44rem) and (orientation: portrait)"

var is_upright = false

task follow_window {
  loop {
    @is_upright = Window.matches_media(upright_window)
    await Window.wait_for(["resize"])
  }
}

table Arrow | way: Str     | step: Point             | side_on: Keys | upright: Keys {
  downhill  | "downhill"   | Point { x: -fine_step } | "left"        | "down"
  uphill    | "uphill"     | Point { x: fine_step }  | "right"       | "up"
  further   | "further in" | Point { y: fine_step }  | "up"          | "left"
  nearer    | "nearer"     | Point { y: -fine_step } | "down"        | "right"
}

// Each arrow moves the mark, or a lifted pot, the way that it points on the screen.
fn arrows<T>(verb: Str, move: fn(Point) -> T) -> List<Command<T>> {
  Arrow.all.map(it => Command {
    id: move(it.step),
    label: "{verb} {it.way}",
    keys: if @is_upright { it.upright } else { it.side_on },
  })
}

pub live commands = arrows("Aim", step => Move.nudge(step)) + stick_commands
pub live stacking_commands = arrows("Carry", step => StackingMove.carry(step)) + pot_commands

const stick_commands: List<Command<Move>> = [
  Command { id: :change_port(false), label: "The port below", keys: "a" },
  Command { id: :change_port(true), label: "The port above", keys: "d" },
  Command { id: :swing, label: "Hold to swing, let go to throw", keys: "space" },
  Command { id: :stop_swing, label: "Stop the swing", keys: "escape" },
  Command { id: :change_wood, label: "Change wood", keys: "w" },
]

const pot_commands: List<Command<StackingMove>> = [
  Command { id: :choose_pot(-1), label: "The previous pot", keys: "a" },
  Command { id: :choose_pot(1), label: "The next pot", keys: "d" },
  Command { id: :lift_or_set_down, label: "Lift the pot, or set it down", keys: "space" },
  Command { id: :return_pot, label: "Return a lifted pot", keys: "escape" },
]

var listener = shortcuts.Listener()

pub fn press(event: KeyEvent) {
  if game.play.ended_at is not none { return }

  // A button that has the focus keeps the space bar for itself.
  if event.key == " " and page.exists("button:focus") { return }
  if game.play.stacking is some(stacking) { return press_to_stack(event, stacking) }
  move = @listener.press(event, @commands) else return
  game.focus_kiln()
  match move {
    :nudge(step) => nudge(step)
    :change_port(is_uphill) => game.aim_at(point_at(aim.in_next_lane(game.play.mark, is_uphill)))
    :swing => if not event.repeat { game.grab(:key) }
    :stop_swing => game.cancel()
    :change_wood => game.choose_wood(game.play.wood.other())
  }
}

// A step that would leave the kiln isn't taken, so the mark keeps its place in its lane.
fn nudge(step: Point) {
  wanted = point_at(game.play.mark) + step
  if aim.mark_near(wanted) == wanted.spot() { game.aim_at(wanted) }
}

fn press_to_stack(event: KeyEvent, stacking: Stacking) {
  move = @listener.press(event, @stacking_commands) else return
  game.focus_kiln()
  match move {
    :carry(step) => carry(step)
    :choose_pot(step) => game.choose_pot(stacking.chosen() + step)
    :lift_or_set_down if event.repeat => {}
    :lift_or_set_down if stacking.carried() is none => game.lift_pot(:key)
    :lift_or_set_down => game.set_pot_down(:key)
    :return_pot => game.cancel()
  }
}

// A pot isn't carried out of the kiln, where it could go out of sight.
fn carry(step: Point) {
  carried = game.play.carried() else return
  wanted = (point_at(carried.spot) + step).spot()
  if wanted.is_in_kiln() { game.carry_pot(:key, wanted) }
}

pub fn release(event: KeyEvent) {
  if event.key == " " { game.let_go(:key) }
}
