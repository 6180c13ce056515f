// The tag at each pot's foot: its number, and a small copy of the gauges on its card.
import browser
import ../rules/finish { Band, Order }
import ../rules/firing { Record }
import ../rules/kiln { Pot }
import ../rules/market
import ./camera { Camera }
import ./ink { Color, Pen, Pixel, disc, line }
import ./plume

// `full` is the amount that fills a gauge.
pub table Measure | label: Str | full: Int | color: Color {
  heat            | "Heat"     | 110       | plume.heat_color
  ash             | "Ash"      | 80        | plume.ash_color
}

pub fn Measure.share(self, amount: Int) -> F64 { F64(min(amount, @full)) / F64(@full) }

// Where a band begins and ends on the gauge.
pub fn Measure.span(self, band: Band) -> (F64, F64) {
  (@share(band.least), @share(band.limit else @full))
}

const paper = "#f3e7d3"
const good = "#7fdc8c"
const bad = "#ff6b78"
const bar_left = -15.0
const bar_width = 44.0

const width = 66.0
const height = 21.0

// This much is kept clear beside and below a tag, for its border.
const margin = 2.0

// Where the tag of the pot that has this position in the load goes. `at` is the middle of its top
// edge, and `home` is where that would be with nothing in the way.
pub data Tag { pot: Int, home: Pixel, at: Pixel, scale: F64 }

fn Tag.left(self) -> F64 { @at.x - (width + margin) / 2.0 * @scale }
fn Tag.right(self) -> F64 { @at.x + (width + margin) / 2.0 * @scale }
fn Tag.bottom(self) -> F64 { @at.y + (height + margin) * @scale }

pub fn Tag.covers(self, pixel: Pixel) -> Bool {
  @left() <= pixel.x <= @right() and @at.y <= pixel.y <= @bottom()
}

fn Tag.overlaps(self, other: Tag) -> Bool {
  @left() < other.right()
    and other.left() < @right()
    and @at.y < other.bottom()
    and other.at.y < @bottom()
}

// Of the pots that this tag would hide, the one that's furthest in front.
fn Tag.hidden_pot(self, camera: Camera, pots: [Pot]) -> Pot? {
  hidden = pots.filter(pot => @covers(camera.half_way_up(pot)))
  hidden.max_by(pot => camera.foot_of(pot).y.to_int_clamped())
}

fn home_of(camera: Camera, pot: Pot) -> Pixel {
  camera.foot_of(pot) + Pixel { y: 6.0 * camera.scale }
}

// Each tag goes at its pot's foot, or as little below that as will clear the tags that were placed
// before it, and any pot that it would hide.
pub fn arrange(camera: Camera, pots: [Pot]) -> List<Tag> {
  // Every pot has a tag, and no tag covers another.
  claim result.size == pots.size
  claim every i in 0..pots.size {
    any tag in result { tag.pot == i }
  }

  claim every i, tag in result {
    every other in result[..i] { not tag.overlaps(other) }
  }

  // Nor does any hide a pot.
  claim every tag in result {
    every pot in pots { not tag.covers(camera.half_way_up(pot)) }
  }

  at_home = List.filled_by(pots.size, pot => {
    home = home_of(camera, pots[pot])
    Tag { pot, home, at: home, scale: min(camera.scale * 1.15, 1.0) }
  })

  // They go from back to front. But one that hides a pot comes last, or it would take the place at
  // that pot's foot, and look like that pot's.
  in_turn = at_home.sorted_by(tag => {
    (tag.hidden_pot(camera, pots) is not none, tag.home.y.to_int_clamped())
  })

  var arranged = List<Tag>()
  for done, tag in in_turn {
    invariant arranged.size == done and every i, it in arranged { it.pot == in_turn[i].pot }

    arranged.push(tag.hung(camera, pots, arranged))
  }

  arranged
}

// A tag hangs straight down. If that would leave the picture, it hangs further toward the middle.
fn Tag.hung(self, camera: Camera, pots: [Pot], others: [Tag]) -> Tag {
  step = (width + margin) * @scale * (if @at.x < camera.width / 2.0 { 1.0 } else { -1.0 })
  below_pots = @lowered(camera, pots, []).at
  for column in 0..3 {
    at = below_pots + Pixel { x: step * F64(column) }
    tag = Tag { ..self, at }.lowered(camera, pots, others)
    if tag.bottom() <= camera.height { return tag }
  }

  // Its pot is being carried off the bottom of the picture.
  @lowered(camera, pots, others)
}

fn Tag.lowered(take self, camera: Camera, pots: [Pot], others: [Tag]) -> Tag {
  var tag = self
  loop {
    if tag.hidden_pot(camera, pots) is some(hidden) {
      tag.at.y = home_of(camera, hidden).y
    } else if others.first_where(it => tag.overlaps(it)) is some(other) {
      tag.at.y = other.bottom()
    } else {
      return tag
    }
  }
}

// A tag that had to move hangs from its pot by a string.
pub fn draw_string(pen: Pen, tag: Tag) {
  if tag.at == tag.home { return }
  knot = tag.home - Pixel { y: 4.0 * tag.scale }
  line(pen, [knot, tag.at], paper, 1.2)
  disc(pen, knot, 2.0, paper)
}

// The origin is the middle of the tag's top edge.
pub fn draw(pen: Pen, number: Int, order: Order, now: Record, next: Record) {
  progress = market.progress(now, order)
  color = if progress == :ready { good } else if progress.is_lost() { bad } else { paper }
  trace_outline(pen)
  pen.fill_style = "rgb(14 10 10 / 0.85)"
  pen.fill()
  draw_border(pen, if color == paper { "#5a4a42" } else { color }, 1.2)

  pen.font = "bold 12px sans-serif"
  pen.text_align = :center
  pen.fill_style = color
  pen.fill_text("{number}", -24, 15)
  draw_bar(pen, 4.0, :heat, now.heat, next.heat, order.heat)
  draw_bar(pen, 12.5, :ash, now.ash, next.ash, order.ash)
}

fn trace_outline(pen: Pen) {
  pen.begin_path()
  pen.round_rect(-width / 2.0, 0, width, height, 5)
}

pub fn draw_border(pen: Pen, color: Str, thickness: F64) {
  trace_outline(pen)
  pen.line_width = thickness
  pen.stroke_style = color
  pen.stroke()
}

fn draw_bar(pen: Pen, top: F64, measure: Measure, now: Int, next: Int, wanted: Band) {
  gain = if wanted.is_passed_by(next) { bad } else { measure.color.css(0.5) }
  for (amount, color) in [(measure.full, "#332a27"), (next, gain), (now, measure.color.css())] {
    pen.fill_style = color
    pen.fill_rect(bar_left, top, bar_width * measure.share(amount), 4.5)
  }

  (from, to) = measure.span(wanted)
  pen.line_width = 1
  pen.stroke_style = paper
  pen.stroke_rect(bar_left + bar_width * from, top - 0.8, bar_width * (to - from), 6.1)
}
