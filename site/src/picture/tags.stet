// The tag at each pot's foot: its number, and a small copy of the gauges on its card.
import browser
import ../rules/finish { Band, Order }
import ../rules/firing { Record }
import ../rules/market
import ./ink { Color, Pen }
import ./plume

// `full` is the amount that fills a gauge.
pub table Measure | label: Str | full: Int | color: Color {
  heat            | "Heat"     | 110       | plume.heat_color
  ash             | "Ash"      | 80        | plume.ash_color
}

pub fn Measure.share(self, amount: Int) -> F64 { F64(min(amount, @full)) / F64(@full) }

// Where a band begins and ends on the gauge.
pub fn Measure.span(self, band: Band) -> (F64, F64) {
  (@share(band.least), @share(band.limit else @full))
}

const paper = "#f3e7d3"
const good = "#7fdc8c"
const bad = "#ff6b78"
const bar_left = -15.0
const bar_width = 44.0

// The origin is the middle of the tag's top edge.
pub fn draw(pen: Pen, number: Int, order: Order, now: Record, next: Record) {
  progress = market.progress(now, order)
  color = if progress == :ready { good } else if progress.is_lost() { bad } else { paper }
  pen.begin_path()
  pen.round_rect(-33, 0, 66, 21, 5)
  pen.fill_style = "rgb(14 10 10 / 0.85)"
  pen.fill()
  pen.line_width = 1.2
  pen.stroke_style = if color == paper { "#5a4a42" } else { color }
  pen.stroke()

  pen.font = "bold 12px sans-serif"
  pen.text_align = :center
  pen.fill_style = color
  pen.fill_text("{number}", -24, 15)
  draw_bar(pen, 4.0, :heat, now.heat, next.heat, order.heat)
  draw_bar(pen, 12.5, :ash, now.ash, next.ash, order.ash)
}

fn draw_bar(pen: Pen, top: F64, measure: Measure, now: Int, next: Int, wanted: Band) {
  gain = if wanted.is_passed_by(next) { bad } else { measure.color.css(0.5) }
  for (amount, color) in [(measure.full, "#332a27"), (next, gain), (now, measure.color.css())] {
    pen.fill_style = color
    pen.fill_rect(bar_left, top, bar_width * measure.share(amount), 4.5)
  }

  (from, to) = measure.span(wanted)
  pen.line_width = 1
  pen.stroke_style = paper
  pen.stroke_rect(bar_left + bar_width * from, top - 0.8, bar_width * (to - from), 6.1)
}
