// The curve of attraction or repulsion: each lean, against where the feather before it lay.
import browser
import ../rules/findings { Findings, tug }
import ../rules/sequence { planned_steps }
import ./pen { Disc, Pen, fill_disc, stroke }
import ./plot { Plot }

pub fn draw(pen: Pen, width: F64, height: F64, found: Findings) {
  (pull, reach) = (found.pull(), found.reach_of_chance())
  means = planned_steps.map(gap => found.mean_lean(gap))
  limit = plot.limit_for(means + [pull, reach, 6.0], 4.0)
  frame = Plot { width, height, x_limit: 90.0, y_low: -limit, y_high: limit }

  draw_reach_of_chance(pen, frame, reach)
  draw_axes(pen, frame)
  for i, answer in found.answers { frame.draw_speck(pen, F64(answer.gap()), found.leans[i]) }
  draw_fit(pen, frame, pull, found.verdict() != :unclear)
  for i, gap in planned_steps {
    fill_disc(pen, Disc { x: frame.x(F64(gap)), y: frame.y(means[i]), radius: 4.5 }, plot.cream)
    stroke(pen, "#0b1210", 1.0)
  }
}

fn draw_axes(pen: Pen, frame: Plot) {
  frame.draw_degree_lines(pen)
  frame.label_degrees(pen, [-60.0, -30.0, 0.0, 30.0, 60.0])
  for side in [-1.0, 1.0] {
    plot.label(pen, "toward", frame.x(side * 83.0), frame.y(side * frame.y_high * 0.88))
    plot.label(pen, "away", frame.x(side * 83.0), frame.y(-side * frame.y_high * 0.88))
  }
}

fn draw_reach_of_chance(pen: Pen, frame: Plot, reach: F64) {
  pen.fill_style = "{plot.chance_color}90"
  for side in [-1.0, 1.0] {
    pen.begin_path()
    pen.move_to(frame.x(-90.0), frame.y(0.0))
    frame.trace(pen, gap => side * reach * tug(gap))
    pen.line_to(frame.x(90.0), frame.y(0.0))
    pen.fill()
  }
}

// A curve that may be luck is dashed, so that the picture claims no more than the words do.
fn draw_fit(pen: Pen, frame: Plot, pull: F64, stands_out: Bool) {
  pen.save()
  if not stands_out { pen.set_line_dash([4.0, 7.0]) }
  pen.begin_path()
  frame.trace(pen, gap => pull * tug(gap))
  stroke(pen, plot.honey, if stands_out { 4.0 } else { 2.0 })
  pen.restore()
}
