// The canvas that the kiln is drawn on, and the pointer's way of throwing.
import browser
import ../game
import ../picture/camera { fitting }
import ../picture/easel { Easel }
import ../picture/ink { Pixel }

fn animate(canvas: HTMLCanvasElement) {
  var easel = Easel.on(canvas) else return
  var last_frame = await Window.next_frame()
  loop {
    now = await Window.next_frame()

    // A hidden tab gets no frames, so a long gap counts as a short one.
    game.advance((now - last_frame).clamp(0.0, 250.0) / 1000.0)
    last_frame = now
    easel.prepare(game.play.daylight())
    easel.paint(game.play)
  }
}

// During a swing, only the pointer that began it can move the mark.
fn follow(event: PointerEvent) {
  if game.play.hold is some(hold) and hold.grip != :pointer(event.id) { return }
  camera = fitting(event.width, event.height)
  pixel = Pixel { x: event.x, y: event.y } * (camera.width / event.width)
  game.aim_at(camera.floor_under(pixel))
}

fn press(event: PointerEvent) {
  if event.button != 0 { return }
  follow(event)
  game.grab(:pointer(event.id))
}

// Letting go outside the picture is a way to think better of a throw.
fn release(event: PointerEvent) {
  if 0.0 <= event.x <= event.width and 0.0 <= event.y <= event.height {
    game.let_go(:pointer(event.id))
  } else {
    game.put_down()
  }
}

pub view Stage() {
  <canvas
    id="kiln"
    role="application"
    aria-label="The kiln. Aim with the arrow keys, and hold Space to throw."
    tabindex="0"
    autofocus
    on.blur={game.put_down()}
    on.mount={await animate(element)}
    on.pointermove={follow(event)}
    on.pointerdown={press(event)}
    on.pointerup={release(event)}
    on.pointercancel={game.put_down()}
    on.contextmenu.prevent={}
  ></canvas>
}
