// Three small charts that show how the pull was measured.
import browser
import ../rules/findings { Findings }
import ../rules/sequence { planned_steps }
import ./amber
import ./pen { Disc, Pen, fill_disc, line, stroke, within }
import ./plot { Plot }

const bar_count = 41

// A bead for each time that a step was taken. A step is a gap seen from its other end.
pub fn draw_steps(pen: Pen, width: F64, height: F64, found: Findings) {
  frame = Plot { width, height, x_limit: 80.0, y_low: 0.0, y_high: 1.0 }
  radius = min((frame.x(10.0) - frame.x(0.0)) * 0.46, 7.5)
  for step in planned_steps {
    x = frame.x(F64(step))
    uses = found.answers.count(answer => answer.gap() == -step)
    line(pen, (x, frame.y(0.0)), (x, frame.y(1.0)), "#5a4a30", 1.0)
    for bead in 0..uses {
      y = frame.y((F64(bead) + 0.5) / F64(uses))
      within(pen, Disc { x, y, radius }, () => amber.draw_clear(pen))
    }
  }

  frame.label_degrees(pen, [-60.0, -30.0, 0.0, 30.0, 60.0])
}

pub fn draw_habit(pen: Pen, width: F64, height: F64, found: Findings) {
  misses = found.answers.map(answer => answer.counted_miss())
  limit = plot.limit_for(misses + List.filled_by(360, tilt => found.habit.miss_at(tilt)), 4.0)
  frame = Plot { width, height, x_limit: 180.0, y_low: -limit, y_high: limit }
  frame.draw_degree_lines(pen)
  for (tilt, name) in [
    (-180.0, "down"), (-90.0, "left"), (0.0, "up"), (90.0, "right"), (180.0, "down"),
  ] {
    frame.label_x(pen, tilt, name)
  }

  for answer in found.answers {
    frame.draw_speck(pen, F64((answer.feather + 180) % 360 - 180), answer.counted_miss())
  }

  pen.begin_path()
  frame.trace(pen, tilt => found.habit.miss_at(tilt.floor_mod(360)))
  stroke(pen, plot.honey, 3.0)
}

pub fn draw_shuffles(pen: Pen, width: F64, height: F64, found: Findings) {
  pulls = found.shuffled_pulls()
  limit = plot.limit_for(pulls + [found.pull()], 2.0)
  counts = tally(pulls, limit)
  frame = Plot { width, height, x_limit: limit, y_low: 0.0, y_high: F64(counts.max() else 1) * 1.2 }
  bar_width = (frame.x(limit) - frame.x(-limit)) / F64(bar_count)
  pen.fill_style = plot.chance_color
  for bar, count in counts {
    top = frame.y(F64(count))
    pen.fill_rect(frame.x(-limit) + F64(bar) * bar_width, top, bar_width - 1.0, frame.y(0.0) - top)
  }

  frame.label_degrees(pen, [-limit, -limit / 2.0, 0.0, limit / 2.0, limit])
  mark_real_order(pen, frame, found.pull())
}

fn tally(pulls: [F64], limit: F64) -> List<Int> {
  var counts = List.filled(bar_count, 0)
  for pull in pulls {
    counts[((pull / limit + 1.0) / 2.0 * F64(bar_count)).to_int_clamped(0, bar_count - 1)] += 1
  }

  counts
}

fn mark_real_order(pen: Pen, frame: Plot, pull: F64) {
  (x, top) = (frame.x(pull), frame.y(frame.y_high))
  plot.label(pen, "real order", x, top - 2.0, color: plot.honey)
  line(pen, (x, frame.y(0.0)), (x, top + 13.0), plot.honey, 3.0)
  fill_disc(pen, Disc { x, y: top + 13.0, radius: 4.5 }, plot.honey)
}
