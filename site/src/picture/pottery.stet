// The shapes of the pots. Each is drawn with its foot at the origin, in centimeters.
import browser
import ../rules/firing { Record }
import ../rules/kiln { Form }
import ./ink { Color, Pen, Pixel, glow, line, oval, rgb }

// One side of each form from foot to lip, as shares of its radius and its height.
table profile(form: Form) -> List<(F64, F64)> {
  :cup    => [(0.62, 0.0), (0.62, 0.08), (1.0, 0.14), (0.94, 0.6), (1.0, 1.0)]
  :bowl   => [(0.4, 0.0), (0.36, 0.14), (0.92, 0.28), (1.02, 0.7), (1.0, 1.0)]
  :bottle => [(0.6, 0.0), (1.1, 0.18), (1.0, 0.5), (0.24, 0.68), (0.22, 0.9), (0.4, 1.0)]
  :teapot => [(0.5, 0.0), (0.95, 0.18), (0.95, 0.6), (0.55, 0.82), (0.42, 0.84)]
  :vase   => [(0.55, 0.0), (0.7, 0.2), (1.15, 0.62), (0.42, 0.8), (0.5, 0.92), (0.72, 1.0)]
  :jar    => [(0.48, 0.0), (0.8, 0.2), (1.08, 0.6), (0.85, 0.84), (0.4, 0.91), (0.52, 1.0)]
  :urn    => [(0.55, 0.0), (0.72, 0.2), (1.08, 0.66), (0.88, 0.84), (0.5, 0.89), (0.66, 1.0)]
}

// A pot's outline, on its right side. An overheated pot has sagged.
pub type Shape { pub readonly form: Form, side: List<Pixel>, lean: F64, is_chipped: Bool }
  claim @side.size > 0

// Whether this is the shape of a pot of this form, with just the damage that's in its record.
pub spec fn Shape.shows(self, form: Form, record: Record) -> Bool {
  lip_height = -@side[@side.size - 1].y
  @form == form
    and @is_chipped == record.is_chipped
    and if record.heat >= 100 {
      @lean >= 0.2 and lip_height <= F64(form.height) * 0.75
    } else {
      @lean == 0.0 and lip_height >= F64(form.height) * 0.8
    }
}

pub fn Shape.new(form: Form, record: Record) -> Shape {
  claim result.shows(form, record)

  (sag, lean) = if record.is_overheated() { (0.72, 0.3) } else { (1.0, 0.0) }
  side = profile(form).map(((out, up)) => {
    Pixel { x: out * F64(form.radius) * (1.0 + lean * (0.6 - up)), y: -up * F64(form.height) * sag }
  })

  Shape { form, side, lean, is_chipped: record.is_chipped }
}

pub fn Shape.radius(self) -> F64 { F64(@form.radius) }
pub fn Shape.height(self) -> F64 { -@lip().y }
fn Shape.lip(self) -> Pixel { @side[@side.size - 1] }

// Whether this point is inside the outline, taken as straight lines between its points.
pub fn Shape.covers(self, point: Pixel) -> Bool {
  for i in 1..@side.size {
    (low, high) = (@side[i - 1], @side[i])
    if high.y <= point.y <= low.y {
      return point.x.abs() <= low.x + (high.x - low.x) * (low.y - point.y) / (low.y - high.y)
    }
  }

  false
}

// Draws the pot, and has `decorate` paint its surface. Nothing painted there spills over its edge.
pub fn Shape.draw(self, pen: Pen, clay: Color, lip: Color, decorate: fn()) {
  claim (Shape.draw_chip called) == @is_chipped
  claim before Shape.trace(traced, _) { identical(traced, self) }

  oval(pen, Pixel { x: 2.5 }, @radius() * 0.85, @radius() * 0.16, "rgb(20 8 0 / 0.3)")
  pen.save()
  pen.transform(1, 0, -@lean, 1, 0, 0)
  if @form == :teapot { @draw_spout_and_handle(pen, clay) }
  pen.save()
  @trace(pen)
  pen.fill_style = clay.css()
  pen.fill()
  pen.clip()
  decorate()
  @shade(pen)
  pen.restore()
  @draw_mouth(pen, lip)
  if @is_chipped { @draw_chip(pen) }
  pen.restore()
}

fn Shape.trace(self, pen: Pen) {
  foot = @side[0]
  pen.begin_path()
  trace_curve(pen, @side)
  trace_curve(pen, @side.reversed().map(it => Pixel { x: -it.x, y: it.y }))
  pen.quadratic_curve_to(0, foot.x * 0.4, foot.x, 0)
}

// A smooth curve from the first point to the last, which the others pull toward themselves.
fn trace_curve(pen: Pen, points: [Pixel]) {
  pen.line_to(points[0].x, points[0].y)
  for i in 1..points.size - 1 {
    end = if i == points.size - 2 { points[i + 1] } else { (points[i] + points[i + 1]) / 2.0 }
    pen.quadratic_curve_to(points[i].x, points[i].y, end.x, end.y)
  }
}

// The light comes from downhill, on the left.
fn Shape.shade(self, pen: Pen) {
  radius = @radius() * 1.15
  shade = pen.create_linear_gradient(-radius, 0, radius, 0)
  shade.add_color_stop(0, "rgb(20 6 0 / 0.3)")
  shade.add_color_stop(0.28, "rgb(20 6 0 / 0)")
  shade.add_color_stop(0.55, "rgb(20 6 0 / 0.08)")
  shade.add_color_stop(1, "rgb(20 6 0 / 0.6)")
  pen.fill_style = shade
  pen.fill_rect(-radius, -@height(), radius * 2.0, @height() + radius)
}

fn Shape.draw_mouth(self, pen: Pen, clay: Color) {
  (middle, radius) = (Pixel { y: @lip().y }, @lip().x)
  oval(pen, middle, radius + 0.3, radius * 0.26 + 0.4, (clay * 1.08).css())
  if @form == :teapot {
    oval(pen, middle - Pixel { y: 2.2 }, 2.4, 2.0, (clay * 0.8).css())
  } else {
    oval(pen, middle, radius - 1.2, radius * 0.26 - 0.5, (clay * 0.36).css())
  }
}

fn Shape.draw_spout_and_handle(self, pen: Pen, clay: Color) {
  (out, up) = (@radius(), -@height())
  spout = [Pixel { x: -0.7 * out, y: 0.4 * up }, Pixel { x: -1.1 * out, y: 0.56 * up }]
  line(pen, spout, (clay * 0.85).css(), 5.4)
  line(pen, [spout[1], Pixel { x: -1.3 * out, y: 0.88 * up }], (clay * 0.85).css(), 3.4)
  pen.begin_path()
  pen.ellipse(0.9 * out, 0.55 * up, 0.36 * out, -0.26 * up, 0, -2.2, 2.2)
  pen.stroke_style = (clay * 0.6).css()
  pen.line_width = 2.6
  pen.stroke()
}

// A pale flake is gone from the lip, and a crack runs down from it.
fn Shape.draw_chip(self, pen: Pen) {
  top = Pixel { x: -@lip().x * 0.3, y: @lip().y + @lip().x * 0.2 }
  drop = @height() * 0.13
  crack = [(0.0, 0.0), (1.6, 1.2), (-0.8, 2.0), (1.8, 3.0), (0.8, 3.8)]
  line(pen, crack.map(((x, y)) => top + Pixel { x, y: y * drop }), "#1c0e08", 0.9)
  flake = [(-3.6, -1.2), (3.6, -0.6), (1.4, 2.6), (0.0, 5.4), (-1.6, 2.2)]
  ink.polygon(pen, flake.map(((x, y)) => top + Pixel { x, y }), "#fff6e6")
}

// A pot as it looks during the firing. It glows with its heat, and the ash lies pale on it.
pub fn draw_glowing(pen: Pen, form: Form, record: Record) {
  claim Shape.draw.calls.size == 1
  claim before Shape.draw(drawn, _, _, _, _) { drawn.shows(form, record) }

  shape = Shape(form, record)
  heat = F64(record.heat) / 100.0
  middle = Pixel { y: -shape.height() / 2.0 }
  glow(pen, middle, shape.radius() + shape.height() * 0.8, rgb(0xff7a2a), min(heat, 1.0) * 0.55)
  clay = incandescence(heat)
  shape.draw(pen, clay, clay, () => {
    shoulder = Pixel { x: -shape.radius() * 0.5, y: -shape.height() * 0.85 }
    glow(pen, shoulder, shape.height() * 0.8, rgb(0xe4ece6), min(F64(record.ash) / 70.0, 0.9))
  })
}

fn incandescence(heat: F64) -> Color {
  rgb(0xa08a7a)
    .mix(rgb(0xd8481e), heat / 0.45)
    .mix(rgb(0xffa630), (heat - 0.45) / 0.35)
    .mix(rgb(0xfff4c8), (heat - 0.8) / 0.25)
}
