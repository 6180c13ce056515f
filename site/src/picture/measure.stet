// The scale of a pot's two gauges, which is the same on its card and on its tag.
import ../rules/finish { Band }
import ./ink { Color }
import ./plume

// `full` is the amount that fills a gauge.
pub table Measure | label: Str | full: Int | color: Color {
  heat            | "Heat"     | 110       | plume.heat_color
  ash             | "Ash"      | 80        | plume.ash_color
}

pub fn Measure.share(self, amount: Int) -> F64 { F64(min(amount, @full)) / F64(@full) }

// Where a band begins and ends on the gauge.
pub fn Measure.span(self, band: Band) -> (F64, F64) {
  (@share(band.least), @share(band.limit else @full))
}
