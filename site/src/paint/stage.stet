// Everything that moves in front of the forest.
import browser
import ./amber
import ./feather
import ./pen { Disc, Pen, within }

// A feather's share of the width of its drop.
const feather_size = 0.86

pub data Stage { width: F64, height: F64 }

// style.css places the dial over this same disc.
pub fn Stage.knot(self) -> Disc {
  Disc { x: @width / 2.0, y: @height * 0.43, radius: max(min(@width * 0.37, @height * 0.21), 1.0) }
}

pub fn Stage.draw(self, pen: Pen) {
  pen.clear_rect(0, 0, @width, @height)
  within(pen, @knot(), () => draw_keepsake(pen))
}

fn draw_keepsake(pen: Pen) {
  amber.draw_clear(pen)
  within(pen, Disc { radius: feather_size }, () => feather.draw(pen, 32, :jay))
  amber.draw_bubbles(pen)
  amber.draw_gloss(pen)
}
