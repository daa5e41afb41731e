// The backdrop: a pine wood at dusk, which is painted once for each size of window.
import browser
import random { Rng }
import ./branch
import ./pen { Disc, Pen, glow, line, shade_disc, somewhere, within }

pub fn draw(pen: Pen, width: F64, height: F64, knot: Disc) {
  var rng = random.new(12)
  draw_dusk(pen, width, height)
  for _ in 0..16 { draw_trunk(pen, edit rng, width, height) }
  for _ in 0..46 { draw_glimmer(pen, edit rng, width, height) }
  within(pen, knot, () => branch.draw(pen, width / 2.0 / knot.radius + 0.5))
  draw_ground_mist(pen, width, height)
}

fn draw_dusk(pen: Pen, width: F64, height: F64) {
  sky = pen.create_linear_gradient(0, 0, 0, height)
  sky.add_color_stop(0, "#0c1a19")
  sky.add_color_stop(0.45, "#1a2f27")
  sky.add_color_stop(1, "#0b1210")
  pen.fill_style = sky
  pen.fill_rect(0, 0, width, height)
  sun = Disc { x: width * 0.8, y: height * 0.28, radius: max(width, height) * 0.55 }
  glow(pen, sun, "226 150 56", 0.4)
}

// Wider and wider strokes blur the trunk, as if it were out of focus.
fn draw_trunk(pen: Pen, edit rng: Rng, width: F64, height: F64) {
  // None stands behind the knot, where it would serve as a plumb line.
  x = somewhere(edit rng, 0.66, 1.34).floor_mod(1.0) * width
  (lean, girth) = (somewhere(edit rng, -30.0, 30.0), somewhere(edit rng, 6.0, 54.0))
  for blur in 0..8 {
    line(pen, (x + lean, 0.0), (x, height), "#050d0c10", girth + F64(blur) * 3.0)
  }
}

fn draw_glimmer(pen: Pen, edit rng: Rng, width: F64, height: F64) {
  (x, y) = (rng.float().sqrt() * width, somewhere(edit rng, 0.08, 0.7) * height)
  color = "rgb(255 205 115 / {somewhere(edit rng, 0.02, 0.1)})"
  disc = Disc { x, y, radius: somewhere(edit rng, 5.0, 26.0) }
  shade_disc(pen, disc, [(0.75, color), (1.0, "rgb(255 205 115 / 0)")])
}

// This darkens the bottom of the picture, where the instructions are.
fn draw_ground_mist(pen: Pen, width: F64, height: F64) {
  mist = pen.create_linear_gradient(0, height * 0.62, 0, height)
  mist.add_color_stop(0, "#0b121000")
  mist.add_color_stop(1, "#0b1210")
  pen.fill_style = mist
  pen.fill_rect(0, 0, width, height)
}
