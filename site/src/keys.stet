// Playing by keyboard.
import page
import widgets/shortcuts { Command, Keys }
import ./game
import ./rules/aim
import ./rules/flight { Point, point_at }

const fine_step = 10.0

pub type Move = nudge(Point) | change_port(is_uphill: Bool) | swing | change_wood | put_down

// style.css turns the picture in just these windows, so that the kiln climbs up the screen. The
// canvas can't be asked instead, since the help lists the keys at dawn too.
const upright_window = "(width < 44rem) and (orientation: portrait)"

var is_upright = false

task follow_window {
  loop {
    @is_upright = Window.matches_media(upright_window)
    await Window.wait_for(["resize"])
  }
}

// Each arrow moves the mark the way that it points on the screen.
fn arrow(label: Str, step: Point, side_on: Keys, upright: Keys) -> Command<Move> {
  Command { id: :nudge(step), label, keys: if @is_upright { upright } else { side_on } }
}

pub live commands: List<Command<Move>> = [
  arrow("Aim downhill", Point { x: -fine_step }, side_on: "left", upright: "down"),
  arrow("Aim uphill", Point { x: fine_step }, side_on: "right", upright: "up"),
  arrow("Aim further in", Point { y: fine_step }, side_on: "up", upright: "left"),
  arrow("Aim nearer", Point { y: -fine_step }, side_on: "down", upright: "right"),
  Command { id: :change_port(false), label: "The port below", keys: "a" },
  Command { id: :change_port(true), label: "The port above", keys: "d" },
  Command { id: :swing, label: "Hold to swing, let go to throw", keys: "space" },
  Command { id: :put_down, label: "Stop the swing", keys: "escape" },
  Command { id: :change_wood, label: "Change wood", keys: "w" },
]

var listener = shortcuts.Listener()

pub fn press(event: KeyEvent) {
  if game.play.ended_at is not none { return }

  // A button that has the focus keeps the space bar for itself.
  if event.key == " " and page.exists("button:focus") { return }
  move = @listener.press(event, @commands) else return
  game.focus_kiln()
  match move {
    :nudge(step) => nudge(step)
    :change_port(is_uphill) => game.aim_at(point_at(aim.in_next_lane(game.play.mark, is_uphill)))
    :swing => if not event.repeat { game.grab(:key) }
    :put_down => game.put_down()
    :change_wood => game.choose(game.play.wood.other())
  }
}

// A step that would leave the kiln isn't taken, so the mark keeps its place in its lane.
fn nudge(step: Point) {
  wanted = point_at(game.play.mark) + step
  if aim.mark_near(wanted) == wanted.spot() { game.aim_at(wanted) }
}

pub fn release(event: KeyEvent) {
  if event.key == " " { game.let_go(:key) }
}
