// A pot as it looks once it's cold. Its surface is painted from its own heat and ash alone, so two
// pots with the same record come out alike, down to the specks.
import browser
import ../rules/finish { Finish, finish_for }
import ../rules/firing { Record }
import ../rules/kiln { Form }
import ./ink { Color, Pen, Pixel, disc, glow, line, noise, oval, rgb }
import ./pottery { Shape }

// The color of the clay, and of the side that faced the flame.
data Colors { body: Color, face: Color }

table colors(finish: Finish) -> Colors {
  :raw     => Colors { body: rgb(0xb9ada0), face: rgb(0xcfc5b8) }
  :blush   => Colors { body: rgb(0xf0cfae), face: rgb(0xf08a68) }
  :sesame  => Colors { body: rgb(0x8d6248), face: rgb(0xb08850) }
  :frost   => Colors { body: rgb(0x66707c), face: rgb(0xc8d6de) }
  :scarlet => Colors { body: rgb(0xc2381e), face: rgb(0xf5803a) }
  :amber   => Colors { body: rgb(0x7c3a1a), face: rgb(0xe8a224) }
  :jade    => Colors { body: rgb(0x6a4430), face: rgb(0x4fa888) }
  :slumped => Colors { body: rgb(0x3a302e), face: rgb(0x5e5048) }
}

// A record in the middle of a finish's bands, to show what that finish looks like.
pub fn sample(finish: Finish) -> Record {
  claim result.finish() == finish

  Record { heat: finish.heat.least + 15, ash: finish.ash.least + 12 }
}

// All that's painted on a pot. `ash` and `seed` set how many specks it has, and where they fall.
data Coat { finish: Finish, clay: Color, face: Color, lip: Color, ash: Int, seed: Int }

// This isn't told a pot's form or whether it's chipped, so neither can change its colors.
fn coat_for(heat: Int, ash: Int) -> Coat {
  require heat >= 0 and ash >= 0
  claim result.finish.heat.has(heat) and result.finish.ash.has(ash)
  claim identical(result.face, colors(result.finish).face)
  claim any toasting in 0..=30 {
    identical(result.clay, colors(result.finish).body * (1.08 - F64(toasting) / 190.0))
  }

  claim identical(result.lip, result.face) or identical(result.lip, result.clay)

  finish = finish_for(heat, ash)
  Colors { body, face } = colors(finish)

  // Within a finish, more heat toasts the clay a little darker.
  clay = body * (1.08 - F64(min(heat - finish.heat.least, 30)) / 190.0)
  lip = if finish is :amber | :jade | :frost { face } else { clay }
  Coat { finish, clay, face, lip, ash: min(ash, 90), seed: heat *% 101 +% ash }
}

pub fn draw(pen: Pen, form: Form, record: Record) {
  // The pot is drawn once, in the coat that its own heat and ash call for.
  spec due = coat_for(record.heat, record.ash)
  claim Shape.draw.calls.size == 1
  claim before Shape.draw(_, _, clay, lip, _) {
    identical(clay, due.clay) and identical(lip, due.lip)
  }

  claim before Surface.paint(surface, _) { identical(surface.coat, due) }

  // Its damage shows in its shape.
  claim before Shape.draw(drawn, _, _, _, _) { drawn.shows(form, record) }

  shape = Shape(form, record)
  coat = coat_for(record.heat, record.ash)
  surface = Surface { radius: shape.radius(), height: shape.height(), coat }
  shape.draw(pen, coat.clay, coat.lip, () => surface.paint(pen))
}

type Surface { radius: F64, height: F64, coat: Coat }

fn Surface.paint(self, pen: Pen) {
  strength = if @coat.finish is :amber | :jade { 0.3 } else { 1.0 }
  glow(pen, @at(-0.55, 0.6), @radius + @height * 0.45, @coat.face, strength)
  @draw_throwing_rings(pen)
  @decorate(pen)
}

// `across` goes from -1 to 1, and `up` from 0 to 1.
fn Surface.at(self, across: F64, up: F64) -> Pixel {
  Pixel { x: across * @radius, y: -up * @height }
}

fn Surface.chance(self, i: Int, salt: Int) -> F64 { noise(i * 7 + salt, salt: @coat.seed) }

fn Surface.decorate(self, pen: Pen) {
  match @coat.finish {
    :raw => @speckle(pen, @coat.ash * 2, 0.012, rgb(0x777068))
    :blush => @speckle(pen, 14 + @coat.ash * 2, 0.012, rgb(0x9a5434))
    :sesame => @speckle(pen, @coat.ash * 8, 0.02, rgb(0xf2d47c))
    :frost => @speckle(pen, @coat.ash * 7, 0.026, rgb(0xeef5f8))
    :scarlet => @draw_flame_marks(pen)
    :amber | :jade => @draw_melted_ash(pen, @coat.face)
    :slumped => @draw_blisters(pen)
  }

  if @coat.finish is :scarlet | :amber | :jade { @draw_shine(pen) }
}

fn Surface.draw_throwing_rings(self, pen: Pen) {
  for ring in 1..7 {
    up = F64(ring) / 7.0
    arc = [-1.1, -0.6, 0.0, 0.6, 1.1].map(
      x => @at(x, up) - Pixel { y: (x * x - 1.0) * @radius * 0.12 }
    )
    line(pen, arc, "rgb(40 16 4 / 0.07)", @height * 0.018)
  }
}

// Ash lands thickest on the shoulder that faces downhill.
fn Surface.speckle(self, pen: Pen, count: Int, size: F64, color: Color) {
  for i in 0..count {
    at = @at(@chance(i, 0).pow(1.4) * 2.1 - 1.05, 1.0 - @chance(i, 1).pow(1.35))
    disc(
      pen,
      at,
      (@radius + 14.0) * size * (0.3 + @chance(i, 2) * 0.7),
      color.css(0.45 + @chance(i, 3) * 0.5),
    )
  }
}

fn Surface.draw_flame_marks(self, pen: Pen) {
  for i in 0..5 {
    (from, rise) = (@chance(i, 0) * 0.8 - 0.1, 0.15 + @chance(i, 1) * 0.45)
    streak = [-1.1, -0.5, 0.1, 0.6, 1.1].map(x => @at(x, from + rise * (x + 1.1).powi(2) / 4.0))
    line(pen, streak, "rgb(110 16 8 / 0.3)", @height * (0.02 + @chance(i, 2) * 0.06))
  }
}

// The ash has melted into a glass, which coats the shoulder and runs down in beads.
fn Surface.draw_melted_ash(self, pen: Pen, glass: Color) {
  hem = 0.78 - F64(@coat.ash) / 190.0
  drips = 5 + @coat.ash / 14
  for i in 0..drips {
    across = (F64(i) + @chance(i, 0) * 0.7) / F64(drips) * 2.0 - 1.0
    bead = @at(across * 0.85, max(hem - 0.1 - @chance(i, 1) * 0.34 + across * 0.1, 0.07))
    girth = @radius * (0.07 + @chance(i, 2) * 0.06)
    line(pen, [@at(across, hem + 0.2), bead], (glass * 0.88).css(), girth)
    oval(pen, bead, girth * 0.75, girth * 0.95, (glass * 0.74).css())
  }

  for i in 0..12 {
    across = F64(i) / 5.0 - 1.1
    reach = 1.0 - hem - across * 0.1 + (@chance(i, 3) - 0.5) * 0.12
    oval(pen, @at(across, 1.0), @radius * 0.3, @height * reach, glass.css(0.85))
  }

  glow(pen, @at(-0.4, 0.8), @radius, glass.mix(rgb(0xffffe0), 0.5), 0.6)
  @speckle(pen, @coat.ash, 0.01, glass * 0.55)
}

fn Surface.draw_blisters(self, pen: Pen) {
  for i in 0..16 {
    at = @at(@chance(i, 0) * 1.8 - 0.9, @chance(i, 1))
    size = @radius * (0.05 + @chance(i, 2) * 0.09)
    disc(pen, at, size, "#75655a")
    disc(pen, at + Pixel { x: size * 0.2, y: size * 0.2 }, size * 0.7, "#1e1816")
  }
}

fn Surface.draw_shine(self, pen: Pen) {
  glow(pen, @at(-0.42, 0.56), @radius * 0.4, rgb(0xffffff), 0.55)
  oval(pen, @at(-0.44, 0.57), @radius * 0.05, @height * 0.05, "rgb(255 255 255 / 0.75)")
}
