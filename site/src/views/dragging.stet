// Dragging a pot with a mouse or a finger, while stacking.
import ../game
import ../picture/picking
import ../rules/flight { Point, point_at }
import ./pointer { camera_for, floor_under, grip_of, pixel_under, zoom_for }

// In the screen's pixels, a press may miss a pot by this much, and a click may wander this far.
const reach = 12.0
const click_wander = 5.0

// How the carried pot was picked up. `x` and `y` are in the window, so that scrolling isn't taken
// for a drag. `offset` goes from the floor under the pointer to the pot's middle, so that the pot
// doesn't jump, whatever part of it was pressed.
data Pickup { x: F64, y: F64, offset: Point, is_drag: Bool = false }

var pickup: Pickup? = none

// The keys, the buttons and a loss of the focus can all end a drag, and not just the pointer.
task forget_pickup {
  run while game.play.carried() is none

  @pickup = none
}

pub fn pick_up(event: PointerEvent) {
  if game.play.carried() is not none { return }
  pots = game.firing.load.pots
  pot = picking.pot_at(camera_for(event), pots, pixel_under(event), reach * zoom_for(event))
    else return
  offset = point_at(pots[pot].spot) - floor_under(event)
  @pickup = Pickup { x: event.client_x, y: event.client_y, offset }
  game.choose_pot(pot)
  game.lift_pot(grip_of(event))
  game.focus_kiln(may_scroll: false)
}

pub fn drag(event: PointerEvent) {
  if game.play.carried()?.grip != grip_of(event) { return }
  began = @pickup else return
  wander = (event.client_x - began.x).hypot(event.client_y - began.y)
  if not (began.is_drag or wander > click_wander) { return }
  @pickup = Pickup { ..began, is_drag: true }
  game.carry_pot(grip_of(event), (floor_under(event) + began.offset).spot())
}

pub fn set_down(event: PointerEvent) { game.set_pot_down(grip_of(event)) }
