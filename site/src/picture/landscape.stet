// The sky, the mountains and the hill. `daylight` goes from 0 at night to 1 at dawn.
import browser
import ../rules/kiln
import ./camera { Camera }
import ./ink { Color, Pen, Pixel, disc, glow, line, noise, oval, polygon, rgb }

pub fn draw(pen: Pen, camera: Camera, daylight: F64) {
  draw_sky(pen, camera, daylight)
  draw_ridge(pen, camera, 0, rgb(0x232a4c).mix(rgb(0xc99a9c), daylight))
  draw_ridge(pen, camera, 1, rgb(0x1a2140).mix(rgb(0x95808f), daylight))
  draw_cedars(pen, camera, rgb(0x0e1626).mix(rgb(0x40524c), daylight))
  draw_hill(pen, camera, daylight)
}

fn draw_sky(pen: Pen, camera: Camera, daylight: F64) {
  horizon = camera.skyline.0 + 40.0
  sky = pen.create_linear_gradient(0, 0, 0, horizon)
  sky.add_color_stop(0, rgb(0x0c1024).mix(rgb(0x6f86b4), daylight).css())
  sky.add_color_stop(1, rgb(0x333a66).mix(rgb(0xffc88e), daylight).css())
  pen.fill_style = sky
  pen.fill_rect(0, 0, camera.width, camera.height)

  for i in 0..110 {
    star = Pixel { x: noise(i, salt: 1) * camera.width, y: noise(i, salt: 2) * horizon }
    disc(pen, star, 0.4 + noise(i, salt: 3) * 0.8, rgb(0xe8ecff).css(0.6 * (1.0 - daylight)))
  }

  glow(pen, camera.moon, 110.0, rgb(0xaab8f0), 0.3 * (1.0 - daylight))
  disc(pen, camera.moon, 19.0, rgb(0xf4efd8).css(1.0 - daylight))
  glow(pen, Pixel { x: 60.0, y: horizon - 100.0 }, 380.0, rgb(0xffe2a0), 0.9 * daylight)
}

fn draw_ridge(pen: Pen, camera: Camera, nearness: Int, color: Color) {
  shift = F64(nearness)
  var outline = List.filled_by(65, i => {
    x = camera.width * F64(i) / 64.0
    swell = (x / 130.0 + shift * 2.4).sin() * 24.0 + (x / 47.0 + shift).sin() * 8.0
    Pixel { x, y: camera.skyline.0 * (0.65 + shift * 0.17) + swell - x * 0.07 }
  })

  outline.extend([Pixel { x: camera.width, y: camera.height }, Pixel { y: camera.height }])
  polygon(pen, outline, color.css())
}

fn skyline(camera: Camera, x: F64) -> Pixel {
  (left, right) = camera.skyline
  Pixel { x, y: left + (right - left) * x / camera.width + (x / 90.0).sin() * 5.0 }
}

fn draw_cedars(pen: Pen, camera: Camera, color: Color) {
  for i in 0..42 {
    foot = skyline(camera, F64(i) * 31.0 - 10.0 + noise(i, salt: 4) * 24.0) + Pixel { y: 8.0 }
    height = (25.0 + noise(i, salt: 5).powi(2) * 52.0) * camera.scale
    for tier in 0..4 {
      base = foot.y - height * F64(tier) * 0.2
      reach = height * (0.24 - F64(tier) * 0.045)
      tip = Pixel { x: foot.x, y: base - height * 0.42 }
      polygon(
        pen,
        [Pixel { x: foot.x - reach, y: base }, tip, Pixel { x: foot.x + reach, y: base }],
        color.css(),
      )
    }
  }
}

fn draw_hill(pen: Pen, camera: Camera, daylight: F64) {
  var outline = List.filled_by(41, i => skyline(camera, camera.width * F64(i) / 40.0))
  outline.extend([Pixel { x: camera.width, y: camera.height }, Pixel { y: camera.height }])
  polygon(pen, outline, rgb(0x141a1e).mix(rgb(0x5d6a46), daylight).css())

  // The stokers have worn a path along the ports.
  earth = rgb(0x33261f).mix(rgb(0x9a7c58), daylight)
  for width in [125.0, 104.0, 83.0] {
    line(
      pen,
      [camera.at(-40.0, -45.0), camera.at(1000.0, -45.0)],
      earth.css(0.35),
      width * camera.scale,
    )
  }

  // Firelight spills from each port.
  for middle in kiln.ports {
    glow(
      pen,
      camera.at(F64(middle), -24.0),
      62.0 * camera.scale,
      rgb(0xff8a34),
      0.4 * (1.0 - daylight),
    )
  }

  for i in 0..170 {
    at = camera.at(noise(i, salt: 6) * 1600.0 - 200.0, -30.0 - noise(i, salt: 7) * 460.0)
    if at.y < skyline(camera, at.x).y + 10.0 { continue }
    if noise(i, salt: 7) < 0.25 {
      oval(pen, at, 2.0 + noise(i) * 3.0, 1.6, (earth * 1.35).css())
    } else {
      draw_tuft(pen, at, rgb(0x233028).mix(rgb(0x7f9058), daylight))
    }
  }
}

fn draw_tuft(pen: Pen, at: Pixel, color: Color) {
  for lean in [-5.0, 0.5, 5.0] {
    line(pen, [at, at + Pixel { x: lean, y: lean.abs() * 0.6 - 10.0 }], color.css(), 1.3)
  }
}
