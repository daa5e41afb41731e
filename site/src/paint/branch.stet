// A pine branch, with a round knot at the unit circle for the feathers to land on.
import browser
import math { tau }
import random { Rng }
import ./pen { Disc, Pen, fill_disc, glow, line, mix, shade_disc, somewhere, stroke }

// Where each sprig grows from the branch, and the way that it points, in radians.
const sprigs = [
  (-5.2, -0.9), (-4.3, 0.8), (-3.2, -1.1), (-2.7, 2.2), (-1.7, -2.2), (1.5, -0.8), (2.3, 0.9),
  (2.8, -0.9), (4.0, 0.7), (4.9, -1.0),
]

// The branch runs for `reach` on each side of the knot.
pub fn draw(pen: Pen, reach: F64) {
  var rng = random.new(5)
  for (x, angle) in sprigs { draw_sprig(pen, edit rng, x, angle) }
  for (x, length) in [(-2.1, 0.3), (-1.55, 0.16), (1.6, 0.42), (1.85, 0.18), (3.0, 0.26)] {
    draw_drip(pen, x, length)
  }

  draw_limb(pen, reach)
  for _ in 0..(reach * 260.0).to_int_clamped(0, 4000) { draw_bark_scale(pen, edit rng, reach) }
  draw_knot(pen)
}

// The height of the bark at `x`, where `across` runs from -1 on top to 1 underneath.
fn bark_y(x: F64, across: F64) -> F64 {
  middle = 0.12 - x * 0.07 + (x * 0.9).sin() * 0.1
  swelling = 0.5 * (-x * x / 1.3).exp()
  girth = max(0.42 - x * 0.04, 0.14) + swelling + (x * 7.0 + across * 2.0).sin() * 0.01
  middle + across * girth
}

// Light comes from above, so the bark darkens toward the underside.
fn bark_color(across: F64, lift: F64) -> Text { "hsl(22 36% {15.0 - across * 9.0 + lift}%)" }

fn draw_limb(pen: Pen, reach: F64) {
  for strip in -12..=12 {
    across = F64(strip) / 12.0
    pen.begin_path()
    for i in 0..=120 {
      x = mix(-reach, reach, F64(i) / 120.0)
      pen.line_to(x, bark_y(x, across))
    }

    stroke(pen, bark_color(across, -2.0), 0.085)
  }
}

fn draw_bark_scale(pen: Pen, edit rng: Rng, reach: F64) {
  (start, across) = (somewhere(edit rng, -reach, reach), somewhere(edit rng, -1.08, 1.05))
  length = somewhere(edit rng, 0.06, 0.34)
  pen.begin_path()
  for i in 0..=4 {
    x = start + length * F64(i) / 4.0
    pen.line_to(x, bark_y(x, across) + somewhere(edit rng, -0.005, 0.005))
  }

  stroke(pen, bark_color(across, somewhere(edit rng, -6.0, 6.0)), somewhere(edit rng, 0.006, 0.03))
}

fn draw_sprig(pen: Pen, edit rng: Rng, x: F64, angle: F64) {
  pen.save()
  pen.translate(x, bark_y(x, 0.0))
  pen.rotate(angle)
  line(pen, (0.0, 0.0), (1.2, 0.0), "#2a1a10", 0.04)
  for _ in 0..130 {
    root = somewhere(edit rng, 0.55, 1.22)
    (spread, length) = (somewhere(edit rng, -0.95, 0.95), somewhere(edit rng, 0.28, 0.48))
    color = "hsl({somewhere(edit rng, 95.0, 150.0)} 32% {somewhere(edit rng, 11.0, 30.0)}%)"
    line(pen, (root, 0.0), (root + length * spread.cos(), length * spread.sin()), color, 0.01)
  }

  pen.restore()
}

fn draw_drip(pen: Pen, x: F64, length: F64) {
  top = bark_y(x, 1.0)
  bulb = Disc { x, y: top + length, radius: 0.042 }
  glow(pen, Disc { ..bulb, radius: 0.2 }, "255 170 40", 0.25)
  pen.begin_path()
  pen.move_to(x - 0.07, top)
  pen.quadratic_curve_to(x + 0.025, top + length * 0.35, x - bulb.radius, bulb.y)
  pen.arc(x, bulb.y, bulb.radius, tau / 2.0, 0, true)
  pen.quadratic_curve_to(x - 0.025, top + length * 0.35, x + 0.07, top)
  pen.fill_style = "#c9770f"
  pen.fill()
  glow(pen, bulb, "255 224 130", 1.0)
  fill_disc(pen, Disc { x: x - 0.016, y: bulb.y - 0.008, radius: 0.008 }, "#fffbee")
}

// The knot has rings but no cracks, since a crack would be a mark to remember a tilt by.
fn draw_knot(pen: Pen) {
  shade_disc(pen, Disc { y: 0.04, radius: 1.3 }, [(0.82, "#000000b0"), (1.0, "#00000000")])
  for layer in 0..7 {
    trace_ring(pen, 1.14 - F64(layer) * 0.014, F64(17 + layer * 6), 0.007)
    stroke(pen, bark_color(0.0, F64(layer * 5 % 12) - 3.0), 0.04)
  }

  shade_disc(pen, Disc { radius: 1.05 }, [(0.0, "#e3c99c"), (0.8, "#d2ae78"), (1.0, "#96693a")])
  for ring in 1..=15 {
    trace_ring(pen, (F64(ring) / 15.0).pow(0.85), 5.0, 0.007)
    stroke(pen, "#7a4c2230", if ring % 3 == 0 { 0.014 } else { 0.006 })
  }
}

fn trace_ring(pen: Pen, radius: F64, ripples: F64, roughness: F64) {
  pen.begin_path()
  for i in 0..=240 {
    angle = tau * F64(i) / 240.0
    distance = radius * (1.0 + roughness * (angle * ripples + radius * 9.0).sin())
    pen.line_to(distance * angle.cos(), distance * angle.sin())
  }
}
