// Aiming and throwing a stick with a mouse or a finger.
import ../game
import ./pointer { floor_under, grip_of }

// During a swing, only the pointer that began it can move the mark.
pub fn aim(event: PointerEvent) {
  if game.play.hold is some(hold) and hold.grip != grip_of(event) { return }
  game.aim_at(floor_under(event))
}

// This aims too, since a finger gives no sign of where it is until it presses.
pub fn grab(event: PointerEvent) {
  aim(event)
  game.grab(grip_of(event))
}

pub fn let_go(event: PointerEvent) { game.let_go(grip_of(event)) }
