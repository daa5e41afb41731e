// A drop of resin that fills the unit circle, drawn in layers around whatever it holds.
import browser
import math { pi }
import ./pen { Disc, Pen, fill_disc, glow, shade_disc, stroke, trace_disc }

// Points that are this far apart around a circle never line up, so they suggest no tilt.
const golden_angle = 2.39996

// This goes beneath the feather.
pub fn draw_clear(pen: Pen) {
  shade_disc(pen, Disc {}, [(0.0, "#f2a51f"), (0.6, "#e0850f"), (0.9, "#ad5106"), (1.0, "#6e2c04")])
  glow(pen, Disc { x: 0.25, y: 0.35, radius: 0.56 }, "255 214 92", 0.6)
}

// This is opaque, and hides whatever is beneath it.
pub fn draw_cloudy(pen: Pen) {
  shade_disc(pen, Disc {}, [(0.0, "#f6cb72"), (0.6, "#e9a83e"), (0.9, "#c4741a"), (1.0, "#86400b")])
}

// Swirls in the cloudy resin, which wipe away the feather's afterimage.
pub fn draw_clouds(pen: Pen, seconds: F64) {
  for i in 0..26 {
    drift = if i % 2 == 0 { 0.11 } else { -0.08 }
    angle = F64(i) * golden_angle + seconds * drift
    distance = 0.74 * (F64(i + 1) / 26.0).sqrt()
    cloud = Disc {
      x: distance * angle.cos(),
      y: distance * angle.sin(),
      radius: 0.4 - distance * 0.2,
    }

    if i % 3 == 0 {
      glow(pen, cloud, "178 92 12", 0.38)
    } else {
      glow(pen, cloud, "255 238 190", 0.42)
    }
  }
}

pub fn draw_bubbles(pen: Pen) {
  for i in 0..22 {
    angle = F64(i) * golden_angle + 1.0
    distance = 0.45 + 0.45 * F64(i * 7 % 22) / 22.0
    radius = 0.006 + 0.004 * F64(i * 3 % 5)
    fill_disc(
      pen,
      Disc { x: distance * angle.cos(), y: distance * angle.sin(), radius },
      "#fff3cf30",
    )
    stroke(pen, "#fff3cf70", 0.004)
  }
}

// The shine on the surface, which goes over everything else.
pub fn draw_gloss(pen: Pen) {
  glow(pen, Disc { x: -0.42, y: -0.5, radius: 0.34 }, "255 250 230", 0.4)
  pen.begin_path()
  pen.arc(0, 0, 0.89, pi * 1.16, pi * 1.36)
  stroke(pen, "#fffbeea0", 0.035)
  pen.begin_path()
  pen.arc(0, 0, 0.94, pi * 0.08, pi * 0.52)
  stroke(pen, "#ffc75a70", 0.025)
  trace_disc(pen, Disc {})
  stroke(pen, "#4a1d03a0", 0.014)
}
