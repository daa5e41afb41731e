// Small helpers that all the drawings share.
import browser
import math { tau }
import random { Rng }

pub type Pen = CanvasRenderingContext2D

pub data Disc { x: F64 = 0.0, y: F64 = 0.0, radius: F64 = 1.0 }

pub fn Disc.toward(self, other: Disc, share: F64) -> Disc {
  radius = mix(@radius, other.radius, share)
  Disc { x: mix(@x, other.x, share), y: mix(@y, other.y, share), radius }
}

// Draws with the disc as the unit circle, so that one drawing serves at any size.
pub fn within(pen: Pen, disc: Disc, draw: fn()) {
  pen.save()
  pen.translate(disc.x, disc.y)
  pen.scale(disc.radius, disc.radius)
  draw()
  pen.restore()
}

pub fn trace_disc(pen: Pen, disc: Disc) {
  pen.begin_path()
  pen.arc(disc.x, disc.y, disc.radius, 0, tau)
}

pub fn fill_disc(pen: Pen, disc: Disc, color: Str) {
  trace_disc(pen, disc)
  pen.fill_style = color
  pen.fill()
}

// Fills the disc with colors that run from its middle, at 0, to its edge, at 1.
pub fn shade_disc(pen: Pen, disc: Disc, stops: [(F64, Str)]) {
  shade = pen.create_radial_gradient(disc.x, disc.y, 0, disc.x, disc.y, disc.radius)
  for (at, color) in stops { shade.add_color_stop(at, color) }
  trace_disc(pen, disc)
  pen.fill_style = shade
  pen.fill()
}

// A soft patch of light. `rgb` is three numbers, as in "255 200 90".
pub fn glow(pen: Pen, disc: Disc, rgb: Str, strength: F64) {
  (middle, halfway) = ("rgb({rgb} / {strength})", "rgb({rgb} / {strength * 0.4})")
  edge = "rgb({rgb} / 0)"
  shade_disc(pen, disc, [(0.0, middle), (0.5, halfway), (1.0, edge)])
}

pub fn stroke(pen: Pen, color: Str, width: F64) {
  pen.stroke_style = color
  pen.line_width = width
  pen.line_cap = :round
  pen.stroke()
}

pub fn line(pen: Pen, from: (F64, F64), to: (F64, F64), color: Str, width: F64) {
  pen.begin_path()
  pen.move_to(from.0, from.1)
  pen.line_to(to.0, to.1)
  stroke(pen, color, width)
}

pub fn mix(from: F64, to: F64, share: F64) -> F64 { from + (to - from) * share }
pub fn eased(share: F64) -> F64 { share * share * (3.0 - 2.0 * share) }
pub fn somewhere(edit rng: Rng, low: F64, high: F64) -> F64 { mix(low, high, rng.float()) }
