// Draws the tag at each pot's foot: its number, and a small copy of the gauges on its card.
// tags.stet says where each one goes.
import browser
import ../rules/finish { Band, Order }
import ../rules/firing { Record }
import ../rules/kiln { Pot }
import ../rules/market
import ./camera { Camera }
import ./ink { Pen, Pixel, disc, line, placed }
import ./measure { Measure }
import ./tags { Tag }

const paper = "#f3e7d3"
const good = "#7fdc8c"
const bad = "#ff6b78"
const bar_left = -15.0
const bar_width = 44.0

// `outlined` is the position in the load of a pot whose tag stands out, and the color for that.
pub fn draw_all(
  pen: Pen,
  camera: Camera,
  pots: [Pot],
  records: [Record],
  forecast: [Record],
  outlined: (Int, Str)? = none,
) {
  arranged = tags.arrange(camera, pots)
  for tag in arranged { draw_string(pen, tag) }
  for tag in arranged {
    i = tag.pot
    placed(pen, tag.at, tag.scale, () => {
      draw(pen, i + 1, pots[i].order, records[i], forecast[i])
      if outlined is some((pot, color)) and pot == i { draw_border(pen, color, 2.0) }
    })
  }
}

// A tag that had to move hangs from its pot by a string.
fn draw_string(pen: Pen, tag: Tag) {
  if tag.at == tag.home { return }
  knot = tag.home - Pixel { y: 4.0 * tag.scale }
  line(pen, [knot, tag.at], paper, 1.2)
  disc(pen, knot, 2.0, paper)
}

// The origin is the middle of the tag's top edge.
fn draw(pen: Pen, number: Int, order: Order, now: Record, next: Record) {
  progress = market.progress(now, order)
  color = if progress == :ready { good } else if progress.is_lost() { bad } else { paper }
  trace_outline(pen)
  pen.fill_style = "rgb(14 10 10 / 0.85)"
  pen.fill()
  draw_border(pen, if color == paper { "#5a4a42" } else { color }, 1.2)

  pen.font = "bold 12px sans-serif"
  pen.text_align = :center
  pen.fill_style = color
  pen.fill_text("{number}", -24, 15)
  draw_bar(pen, 4.0, :heat, now.heat, next.heat, order.heat)
  draw_bar(pen, 12.5, :ash, now.ash, next.ash, order.ash)
}

fn trace_outline(pen: Pen) {
  pen.begin_path()
  pen.round_rect(-tags.width / 2.0, 0, tags.width, tags.height, 5)
}

fn draw_border(pen: Pen, color: Str, thickness: F64) {
  trace_outline(pen)
  pen.line_width = thickness
  pen.stroke_style = color
  pen.stroke()
}

fn draw_bar(pen: Pen, top: F64, measure: Measure, now: Int, next: Int, wanted: Band) {
  gain = if wanted.is_passed_by(next) { bad } else { measure.color.css(0.5) }
  for (amount, color) in [(measure.full, "#332a27"), (next, gain), (now, measure.color.css())] {
    pen.fill_style = color
    pen.fill_rect(bar_left, top, bar_width * measure.share(amount), 4.5)
  }

  (from, to) = measure.span(wanted)
  pen.line_width = 1
  pen.stroke_style = paper
  pen.stroke_rect(bar_left + bar_width * from, top - 0.8, bar_width * (to - from), 6.1)
}
