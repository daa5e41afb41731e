// A round's drops, set in two rings around a space for a close-up.
import browser
import math { tau }
import ../rules/round { Round }
import ../rules/sequence { feathers_in_round }
import ./amber
import ./feather { Plumage }
import ./pen { Disc, Pen, eased, fill_disc, glow, stroke, trace_disc, within }
import ./specimen

pub const size = 660.0
pub const gold = "#8a6526"

const middle = size / 2.0
const outer_count = 22
const outer_radius = 285.0
const inner_radius = 201.0

// The drops run clockwise from the top, around the outer ring and then the inner one.
pub fn setting(index: Int) -> Disc {
  (share, distance) = if index < outer_count {
    (F64(index) / F64(outer_count), outer_radius)
  } else {
    (F64(index - outer_count) / F64(feathers_in_round - outer_count), inner_radius)
  }

  angle = share * tau
  Disc { x: middle + distance * angle.sin(), y: middle - distance * angle.cos(), radius: 39.0 }
}

pub fn draw(pen: Pen, round: Round, plumage: Plumage) {
  glow(pen, Disc { x: middle, y: middle, radius: middle }, "240 150 30", 0.4)
  for radius in [outer_radius, inner_radius] {
    trace_disc(pen, Disc { x: middle, y: middle, radius })
    stroke(pen, gold, 3.0)
  }

  fill_disc(pen, Disc { x: middle, y: middle, radius: 156.0 }, "#1c1309")
  stroke(pen, gold, 1.5)
  for index, needle in round.needles {
    tilt = round.sequence.tilts[index]
    within(pen, setting(index), () => specimen.draw_pair(pen, tilt, needle, plumage))
  }
}

// As `clearing` goes from 0 to 1, the drops clear in the order that they were sealed. This goes on
// a canvas of its own, since the feathers beneath are too slow to paint for every frame.
pub fn draw_cloud(pen: Pen, clearing: F64) {
  pen.clear_rect(0, 0, size, size)
  for index in 0..feathers_in_round {
    clarity = (clearing * 4.0 - 3.0 * F64(index) / F64(feathers_in_round)).clamp(0.0, 1.0)
    within(pen, setting(index), () => {
      pen.global_alpha = 1.0 - eased(clarity)
      amber.draw_cloudy(pen)
      amber.draw_gloss(pen)
    })
  }
}
