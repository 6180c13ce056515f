// The canvas that the kiln is drawn on, and the pointer's way of throwing.
import browser
import ../game
import ../picture/camera { fitting }
import ../picture/easel { Easel }
import ../picture/ink { Pixel }

fn animate(canvas: HTMLCanvasElement) {
  var easel = Easel.on(canvas) else return
  var last_frame = await Window.next_frame()
  loop {
    now = await Window.next_frame()

    // A hidden tab gets no frames, so a long gap counts as a short one.
    game.advance((now - last_frame).clamp(0.0, 250.0) / 1000.0)
    last_frame = now
    easel.prepare(game.play.daylight())
    easel.paint(game.play)
  }
}

// During a swing, only the pointer that began it can move the mark.
fn follow(event: PointerEvent) {
  if game.play.hold is some(hold) and hold.grip != :pointer(event.id) { return }
  camera = fitting(event.width, event.height)
  pixel = Pixel { x: event.x, y: event.y } * (camera.width / event.width)
  game.aim_at(camera.floor_under(pixel))
}

// Two presses that are this close, in time and in pixels, are a double click or tap.
const double_click_time = 500ms
const double_click_distance = 24.0

data Click { x: F64, y: F64, time: MonotonicTime }

var last_click_elsewhere: Click? = none

// A dialog keeps its clicks from the page around it, so they're heard on their way in.
task hear_clicks {
  document.on_pointerup(event => note_click(event), capture: true)
}

fn note_click(event: browser.PointerEvent) {
  if event.target?.as<Element>()?.id == "kiln" { return }
  @last_click_elsewhere = Click { x: event.client_x, y: event.client_y, time: Clock.monotonic() }
}

// The first half of a double click may close a dialog, so that the second lands on the kiln.
fn is_second_half(event: PointerEvent) -> Bool {
  first = @last_click_elsewhere else return false
  distance = (event.client_x - first.x).hypot(event.client_y - first.y)
  Clock.monotonic() - first.time < double_click_time and distance < double_click_distance
}

fn press(event: PointerEvent) {
  if event.button != 0 or is_second_half(event) { return }
  follow(event)
  game.grab(:pointer(event.id))
}

// Letting go outside the picture is a way to think better of a throw.
fn release(event: PointerEvent) {
  if 0.0 <= event.x <= event.width and 0.0 <= event.y <= event.height {
    game.let_go(:pointer(event.id))
  } else {
    game.back_out(:pointer(event.id))
  }
}

pub view Stage() {
  <canvas
    id="kiln"
    role="application"
    aria-label={
      if not game.is_stacking {
        "The kiln. Aim with the arrow keys, and hold Space to throw."
      } else {
        "The kiln. Choose a pot with A and D, lift it with Space, and carry it with the arrow keys."
      }
    }
    tabindex="0"
    autofocus
    on.blur={game.put_down()}
    on.mount={await animate(element)}
    on.pointermove={follow(event)}
    on.pointerdown={press(event)}
    on.pointerup={release(event)}
    on.pointercancel={game.back_out(:pointer(event.id))}
    on.contextmenu.prevent={}
  ></canvas>
}
