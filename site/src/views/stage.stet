// The canvas that the kiln is drawn on. It hands each pointer's event to throwing or to dragging.
import browser
import ../game
import ./double_clicks
import ./dragging
import ./frame_loop
import ./page_height
import ./pointer
import ./throwing

fn press(event: PointerEvent) {
  if event.button != 0 or double_clicks.is_second_half(event) { return }
  page_height.keep()
  if game.is_stacking { dragging.pick_up(event) } else { throwing.grab(event) }
}

fn move(event: PointerEvent) {
  if game.is_stacking { dragging.drag(event) } else { throwing.aim(event) }
}

// Letting go outside the picture is a way to think better of a throw, or of moving a pot.
fn release(event: PointerEvent) {
  if not pointer.is_in_picture(event) { return back_out(event) }
  if game.is_stacking { dragging.set_down(event) } else { throwing.let_go(event) }
}

fn back_out(event: PointerEvent) { game.back_out(pointer.grip_of(event)) }

pub view Stage() {
  <canvas
    id="kiln"
    class.stacking={game.is_stacking}
    role="application"
    aria-label={
      if not game.is_stacking {
        "The kiln. Aim with the arrow keys, and hold Space to throw."
      } else {
        "The kiln. Choose a pot with A and D, lift it with Space, and carry it with the arrow keys."
      }
    }
    tabindex="0"
    autofocus
    on.blur={game.cancel()}
    on.mount={await frame_loop.run(element)}
    on.pointermove={move(event)}
    on.pointerdown={press(event)}
    on.pointerup={release(event)}
    on.pointercancel={back_out(event)}
    on.contextmenu.prevent={}
  ></canvas>
}
