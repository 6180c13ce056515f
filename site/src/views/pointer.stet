// What a pointer's event on the kiln means in the picture's terms.
import ../picture/camera { Camera, fitting }
import ../picture/ink { Pixel }
import ../rules/flight { Point }
import ../rules/grip { Grip }

pub fn grip_of(event: PointerEvent) -> Grip { :pointer(event.id) }

pub fn is_in_picture(event: PointerEvent) -> Bool {
  0.0 <= event.x <= event.width and 0.0 <= event.y <= event.height
}

pub fn camera_for(event: PointerEvent) -> Camera { fitting(event.width, event.height) }

// How many of the camera's pixels there are to each of the screen's.
pub fn zoom_for(event: PointerEvent) -> F64 { camera_for(event).width / event.width }

pub fn pixel_under(event: PointerEvent) -> Pixel {
  Pixel { x: event.x, y: event.y } * zoom_for(event)
}

pub fn floor_under(event: PointerEvent) -> Point {
  camera_for(event).floor_under(pixel_under(event))
}
