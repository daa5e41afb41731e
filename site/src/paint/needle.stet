// The needle is alike at both ends, since only its tilt matters.
import browser
import ../rules/tilt { Tilt, radians }
import ./pen { Disc, Pen, fill_disc, stroke }

pub fn draw(pen: Pen, tilt: Tilt, opacity: F64) {
  pen.save()
  pen.global_alpha = opacity
  pen.rotate(radians(tilt))
  draw_facet(pen, -0.04, "#241307")
  draw_facet(pen, 0.04, "#573316")
  for y in [-1.09, 0.0, 1.09] {
    fill_disc(pen, Disc { y, radius: 0.055 }, "#fff3d6")
    stroke(pen, "#241307", 0.018)
  }

  pen.restore()
}

fn draw_facet(pen: Pen, width: F64, color: Str) {
  pen.begin_path()
  pen.move_to(-width * 0.1, -1.09)
  pen.line_to(width, 0)
  pen.line_to(-width * 0.1, 1.09)
  pen.fill_style = color
  pen.fill()
}
