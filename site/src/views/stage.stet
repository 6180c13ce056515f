// The canvas that the kiln is drawn on, and the pointer's ways of throwing and stacking.
import browser
import ../game
import ../picture/camera { Camera, fitting }
import ../picture/easel { Easel }
import ../picture/ink { Pixel }
import ../picture/picking
import ../rules/flight { Point, point_at }
import ../rules/grip { Grip }
import ./page_height

fn animate(canvas: HTMLCanvasElement) {
  var easel = Easel.on(canvas) else return
  var last_frame = await Window.next_frame()
  loop {
    now = await Window.next_frame()

    // A hidden tab gets no frames, so a long gap counts as a short one.
    game.advance((now - last_frame).clamp(0.0, 250.0) / 1000.0)
    last_frame = now
    easel.prepare(game.play.daylight())
    easel.paint(game.play)
  }
}

// The camera, and how many of its pixels there are to each of the screen's.
fn camera_for(event: PointerEvent) -> (Camera, F64) {
  camera = fitting(event.width, event.height)
  (camera, camera.width / event.width)
}

fn floor_under(event: PointerEvent) -> Point {
  (camera, zoom) = camera_for(event)
  camera.floor_under(Pixel { x: event.x, y: event.y } * zoom)
}

// During a swing, only the pointer that began it can move the mark.
fn follow(event: PointerEvent) {
  if game.is_stacking { return drag(event) }
  if game.play.hold is some(hold) and hold.grip != :pointer(event.id) { return }
  game.aim_at(floor_under(event))
}

// In the screen's pixels, a press may miss a pot by this much, and a click may wander this far.
const reach = 12.0
const click_wander = 5.0

// How a pot was picked up. `x` and `y` are in the window, so that scrolling isn't taken for a drag.
// `offset` goes from the floor under the pointer to the pot's middle, so that the pot doesn't jump,
// whatever part of it was pressed.
data Pickup { id: Int, x: F64, y: F64, offset: Point, is_drag: Bool = false }

var pickup: Pickup? = none

fn pick_up(event: PointerEvent) {
  if game.play.carried() is not none { return }
  (camera, zoom) = camera_for(event)
  pots = game.firing.load.pots
  pot = picking.pot_at(camera, pots, Pixel { x: event.x, y: event.y } * zoom, reach * zoom)
    else return
  offset = point_at(pots[pot].spot) - floor_under(event)
  @pickup = Pickup { id: event.id, x: event.client_x, y: event.client_y, offset }
  game.choose_pot(pot)
  game.lift_pot(:pointer(event.id))

  // `game.focus_kiln` would scroll the whole of the kiln into view.
  document.element("canvas#kiln").focus(prevent_scroll: true)
}

fn drag(event: PointerEvent) {
  began = @pickup else return
  wander = (event.client_x - began.x).hypot(event.client_y - began.y)
  is_drag = began.is_drag or wander > click_wander
  if event.id != began.id or not is_drag { return }
  @pickup = Pickup { ..began, is_drag }
  game.carry_pot(:pointer(event.id), (floor_under(event) + began.offset).spot())
}

// Two presses that are this close, in time and in pixels, are a double click or tap.
const double_click_time = 500ms
const double_click_distance = 24.0

data Click { x: F64, y: F64, time: MonotonicTime }

var last_click_elsewhere: Click? = none

// A dialog keeps its clicks from the page around it, so they're heard on their way in.
task hear_clicks {
  document.on_pointerup(event => note_click(event), capture: true)
  document.on_mousedown(event => keep_focus(event), capture: true)
}

// Once a click has given the kiln the focus, the rest of a double click doesn't take it away.
fn keep_focus(event: MouseEvent) {
  if event.detail > 1 and document.active_element?.id == "kiln" { event.prevent_default() }
}

fn note_click(event: browser.PointerEvent) {
  if event.target?.as<Element>()?.id == "kiln" { return }
  @last_click_elsewhere = Click { x: event.client_x, y: event.client_y, time: Clock.monotonic() }
}

// The first half of a double click may close a dialog, so that the second lands on the kiln.
fn is_second_half(event: PointerEvent) -> Bool {
  first = @last_click_elsewhere else return false
  distance = (event.client_x - first.x).hypot(event.client_y - first.y)
  Clock.monotonic() - first.time < double_click_time and distance < double_click_distance
}

fn press(event: PointerEvent) {
  if event.button != 0 or is_second_half(event) { return }
  page_height.keep()
  if game.is_stacking { return pick_up(event) }
  follow(event)
  game.grab(:pointer(event.id))
}

// Letting go outside the picture is a way to think better of a throw, or of moving a pot.
fn release(event: PointerEvent) {
  grip: Grip = :pointer(event.id)
  if not (0.0 <= event.x <= event.width and 0.0 <= event.y <= event.height) {
    game.back_out(grip)
  } else if game.is_stacking {
    game.set_pot_down(grip)
  } else {
    game.let_go(grip)
  }
}

pub view Stage() {
  <canvas
    id="kiln"
    class.stacking={game.is_stacking}
    role="application"
    aria-label={
      if not game.is_stacking {
        "The kiln. Aim with the arrow keys, and hold Space to throw."
      } else {
        "The kiln. Choose a pot with A and D, lift it with Space, and carry it with the arrow keys."
      }
    }
    tabindex="0"
    autofocus
    on.blur={game.cancel()}
    on.mount={await animate(element)}
    on.pointermove={follow(event)}
    on.pointerdown={press(event)}
    on.pointerup={release(event)}
    on.pointercancel={game.back_out(:pointer(event.id))}
    on.contextmenu.prevent={}
  ></canvas>
}
