// A drop of clear amber that holds a true feather and its remembered ghost.
import browser
import ../rules/tilt { Tilt, radians, turn_between }
import ./amber
import ./feather { Plumage }
import ./pen { Disc, Pen, fill_disc, line, stroke, within }

// The two lie one over the other, with a line through each, so that a small miss can be seen.
pub fn draw_close_up(pen: Pen, tilt: Tilt, needle: Tilt, plumage: Plumage) {
  // The needle has no tip, so the ghost points whichever way is nearer to the feather's.
  ghost = tilt + turn_between(tilt, needle)
  amber.draw_clear(pen)
  draw_pin(pen, ghost, Plumage.ghost.vane)
  draw_pin(pen, tilt, plumage.sheen)
  within(pen, Disc { radius: 0.86 }, () => {
    feather.draw(pen, ghost, :ghost)
    feather.draw(pen, tilt, plumage)
  })

  amber.draw_bubbles(pen)
  amber.draw_gloss(pen)
}

fn draw_pin(pen: Pen, degrees: Int, color: Str) {
  pen.save()
  pen.rotate(radians(degrees))
  line(pen, (0.0, 0.99), (0.0, -1.08), color, 0.012)
  fill_disc(pen, Disc { y: -1.09, radius: 0.04 }, color)
  stroke(pen, "#241307", 0.008)
  pen.restore()
}
