// The few things that every drawing is made of.
import browser
import math { tau }

pub type Pen = CanvasRenderingContext2D

// A place in the picture, with y pointing down.
pub data Pixel { x: F64 = 0.0, y: F64 = 0.0 }
pub Pixel is vector

pub data Color { red: F64, green: F64, blue: F64 }
pub Color is vector

pub fn rgb(hex: Int) -> Color {
  Color { red: F64(hex >> 16), green: F64((hex >> 8) & 0xff), blue: F64(hex & 0xff) }
}

pub fn Color.mix(self, other: Color, share: F64) -> Color {
  self + (other - self) * share.clamp(0.0, 1.0)
}

pub fn Color.css(self, opacity: F64 = 1.0) -> Text {
  "rgb({@red.round()} {@green.round()} {@blue.round()} / {opacity.clamp(0.0, 1.0).round_to(3)})"
}

// A number from 0 to 1 that looks random, but is the same each time, so that nothing shimmers.
pub fn noise(index: Int, salt: Int = 0) -> F64 {
  ((F64(index) * 12.9898 + F64(salt) * 78.233 + 1.0).sin() * 43758.5453).floor_mod(1.0)
}

// Goes smoothly from 0 to 1 as `value` goes from `from` to `to`.
pub fn ease(value: F64, from: F64, to: F64) -> F64 {
  share = ((value - from) / (to - from)).clamp(0.0, 1.0)
  share * share * (3.0 - 2.0 * share)
}

pub fn trace_line(pen: Pen, points: [Pixel]) {
  pen.begin_path()
  for point in points { pen.line_to(point.x, point.y) }
}

pub fn polygon(pen: Pen, corners: [Pixel], color: Str) {
  trace_line(pen, corners)
  pen.fill_style = color
  pen.fill()
}

pub fn line(pen: Pen, points: [Pixel], color: Str, width: F64) {
  trace_line(pen, points)
  pen.stroke_style = color
  pen.line_width = width
  pen.line_cap = :round
  pen.line_join = :round
  pen.stroke()
}

pub fn oval(pen: Pen, at: Pixel, across: F64, down: F64, color: Str) {
  pen.begin_path()
  pen.ellipse(at.x, at.y, across, down, 0, 0, tau)
  pen.fill_style = color
  pen.fill()
}

pub fn disc(pen: Pen, at: Pixel, radius: F64, color: Str) { oval(pen, at, radius, radius, color) }

// A round patch of color that fades to nothing at its edge.
pub fn glow(pen: Pen, at: Pixel, radius: F64, color: Color, opacity: F64) {
  fade = pen.create_radial_gradient(at.x, at.y, 0, at.x, at.y, radius)
  fade.add_color_stop(0, color.css(opacity))
  fade.add_color_stop(0.4, color.css(opacity * 0.4))
  fade.add_color_stop(1, color.css(0.0))
  pen.fill_style = fade
  pen.fill_rect(at.x - radius, at.y - radius, radius * 2.0, radius * 2.0)
}

// Draws in a frame of its own, whose origin is `at`, and then puts the pen back as it was.
pub fn placed(pen: Pen, at: Pixel, scale: F64, draw: fn()) {
  pen.save()
  pen.translate(at.x, at.y)
  pen.scale(scale, scale)
  draw()
  pen.restore()
}
