// A drop of clear amber that holds a true feather and its remembered ghost.
import browser
import ../rules/tilt { Tilt, radians, turn_between }
import ./amber
import ./feather { Plumage }
import ./pen { Disc, Pen, fill_disc, line, stroke, within }

pub fn draw_pair(pen: Pen, tilt: Tilt, needle: Tilt, plumage: Plumage) {
  amber.draw_clear(pen)
  draw_side_by_side(pen, tilt, needle, plumage, 0.18)
  amber.draw_gloss(pen)
}

// The two stand apart, so that neither hides the other. A line for each crosses the middle, where a
// small miss can be seen.
pub fn draw_close_up(pen: Pen, tilt: Tilt, needle: Tilt, plumage: Plumage, previous: Tilt? = none) {
  amber.draw_clear(pen)
  if previous is some(before) { draw_pin(pen, before, "#3a1a05", dashes: [0.001, 0.045]) }
  draw_pin(pen, tilt + turn_between(tilt, needle), Plumage.ghost.vane)
  draw_pin(pen, tilt, plumage.sheen)
  draw_side_by_side(pen, tilt, needle, plumage, 0.29)
  amber.draw_bubbles(pen)
  amber.draw_gloss(pen)
}

// The ghost lies on the side that it leans to, so the two fan out from their quills.
pub fn toward_ghost(tilt: Tilt, needle: Tilt, distance: F64) -> (F64, F64) {
  aside = if turn_between(tilt, needle) < 0 { -distance } else { distance }
  (aside * radians(tilt).cos(), aside * radians(tilt).sin())
}

fn draw_side_by_side(pen: Pen, tilt: Tilt, needle: Tilt, plumage: Plumage, distance: F64) {
  // The needle has no tip, so the ghost points whichever way is nearer to the feather's.
  ghost = tilt + turn_between(tilt, needle)
  (x, y) = toward_ghost(tilt, needle, distance)
  within(pen, Disc { x, y, radius: 0.8 }, () => feather.draw(pen, ghost, :ghost))
  within(pen, Disc { x: -x, y: -y, radius: 0.8 }, () => feather.draw(pen, tilt, plumage))
}

fn draw_pin(pen: Pen, degrees: Int, color: Str, dashes: [F64] = []) {
  pen.save()
  pen.rotate(radians(degrees))
  pen.set_line_dash(dashes)
  line(pen, (0.0, 0.99), (0.0, -1.08), color, if dashes.is_empty() { 0.012 } else { 0.022 })
  pen.set_line_dash(List<F64>())
  fill_disc(pen, Disc { y: -1.09, radius: 0.04 }, color)
  stroke(pen, "#d9b36a", 0.01)
  pen.restore()
}
