// What helps the player to aim: the port's reach, the mark, and the path that the stick would take.
import browser
import math { tau }
import ../rules/flight { Flight, Point, point_at, stoker_y }
import ../rules/kiln
import ../rules/play { Play }
import ./camera { Camera }
import ./ink { Pen, Pixel, disc, line, polygon }

pub const chalk = "#fff4dc"
pub const alarm = "#ff5d6c"

// The wedge of floor that can be seen through the port from where the stoker stands.
pub fn draw_reach(pen: Pen, camera: Camera, play: Play) {
  (x, near, far) = (play.port_x(), F64(kiln.port_half_width), F64(kiln.width))
  wide = near * (far - F64(stoker_y)) / -F64(stoker_y)
  corners = [(x - near, 0.0), (x + near, 0.0), (x + wide, far), (max(x - wide, 0.0), far)]
  polygon(
    pen,
    corners.map(((along, across)) => camera.at(along, across)),
    "rgb(255 232 190 / 0.07)",
  )
}

pub fn draw(pen: Pen, camera: Camera, play: Play, flight: Flight) {
  is_trouble = not flight.landing.chipped.is_empty() or not flight.landing.stick.spot.is_in_kiln()
  color = if is_trouble { alarm } else { chalk }
  pen.global_alpha = if play.hold is none { 0.6 } else { 1.0 }
  for step in 4..flight.path.size by 4 { disc(pen, camera.see(flight.path[step]), 1.7, color) }
  pen.global_alpha = 1
  draw_cross(pen, camera.see(point_at(play.mark)), chalk)
  if flight.path.last() is some(rest) { draw_ring(pen, camera.see(rest), color) }
}

pub fn draw_cross(pen: Pen, at: Pixel, color: Str) {
  for arm in [Pixel { x: 7.0, y: 4.5 }, Pixel { x: 7.0, y: -4.5 }] {
    line(pen, [at - arm, at + arm], "rgb(0 0 0 / 0.5)", 4.5)
    line(pen, [at - arm, at + arm], color, 2.0)
  }
}

fn draw_ring(pen: Pen, at: Pixel, color: Str) {
  pen.begin_path()
  pen.ellipse(at.x, at.y, 18, 11.5, 0, 0, tau)
  pen.stroke_style = color
  pen.line_width = 2.5
  pen.stroke()
}
