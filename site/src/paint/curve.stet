// The curve of attraction or repulsion: each lean, against where the feather before it lay.
import browser
import random
import ../rules/findings { Findings, tug }
import ../rules/pooled { Pooled }
import ../rules/sequence { planned_steps }
import ./pen { Disc, Pen, fill_disc, somewhere, stroke }
import ./plot { Plot }

// One player has at most this many answers. Any more would run together into bars.
const most_plain_specks = 108

// `means` has the average lean at each planned step, and `specks` each answer's gap and lean.
pub data Curve {
  pull: F64,
  reach: F64,
  stands_out: Bool,
  means: List<F64>,
  specks: List<(F64, F64)>,
}

pub fn of_player(found: Findings) -> Curve {
  Curve {
    pull: found.pull(),
    reach: found.reach_of_chance(),
    stands_out: found.verdict() != :unclear,
    means: planned_steps.map(gap => found.mean_lean(gap)),
    specks: specks_of(found),
  }
}

pub fn of_group(pooled: Pooled) -> Curve {
  Curve {
    pull: pooled.pull(),
    reach: pooled.reach_of_chance(),
    stands_out: pooled.verdict() != :unclear,
    means: planned_steps.map(gap => pooled.mean_lean(gap)),
    specks: pooled.members.flat_map(member => specks_of(member.found)),
  }
}

fn specks_of(found: Findings) -> List<(F64, F64)> {
  List.filled_by(found.answers.size, i => (F64(found.answers[i].gap()), found.leans[i]))
}

pub fn Curve.draw(self, pen: Pen, width: F64, height: F64) {
  limit = plot.limit_for(@means + [@pull, @reach, 6.0], 4.0)
  frame = Plot { width, height, x_limit: 90.0, y_low: -limit, y_high: limit, margin: 16.0 }

  draw_reach_of_chance(pen, frame, @reach)
  draw_axes(pen, frame)
  draw_specks(pen, frame, @specks)
  draw_fit(pen, frame, @pull, @stands_out)
  for i, gap in planned_steps {
    fill_disc(pen, Disc { x: frame.x(F64(gap)), y: frame.y(@means[i]), radius: 4.5 }, plot.cream)
    stroke(pen, "#0b1210", 1.0)
  }
}

// A crowd of specks is fainter, and is spread a little to either side of its gap.
fn draw_specks(pen: Pen, frame: Plot, specks: [(F64, F64)]) {
  room = min(F64(most_plain_specks) / F64(specks.size), 1.0)
  var rng = random.new(1)
  pen.save()
  pen.global_alpha = room.sqrt()
  for (gap, lean) in specks {
    frame.draw_speck(pen, gap + (1.0 - room) * somewhere(edit rng, -3.0, 3.0), lean)
  }

  pen.restore()
}

fn draw_axes(pen: Pen, frame: Plot) {
  frame.draw_degree_lines(pen)
  frame.label_degrees(pen, [-60.0, -30.0, 0.0, 30.0, 60.0])

  // These go in the margins, where no speck can land.
  (above, below) = (frame.y(frame.y_high) - 14.0, frame.y(frame.y_low) + 14.0)
  plot.label(pen, "away", frame.x(-90.0), above, align: :left)
  plot.label(pen, "toward", frame.x(90.0), above, align: :right)
  plot.label(pen, "toward", frame.x(-90.0), below, align: :left)
  plot.label(pen, "away", frame.x(90.0), below, align: :right)
}

fn draw_reach_of_chance(pen: Pen, frame: Plot, reach: F64) {
  pen.fill_style = "{plot.chance_color}90"
  for side in [-1.0, 1.0] {
    pen.begin_path()
    pen.move_to(frame.x(-90.0), frame.y(0.0))
    frame.trace(pen, gap => side * reach * tug(gap))
    pen.line_to(frame.x(90.0), frame.y(0.0))
    pen.fill()
  }
}

// A curve that may be luck is dashed, so that the picture claims no more than the words do.
fn draw_fit(pen: Pen, frame: Plot, pull: F64, stands_out: Bool) {
  pen.save()
  if not stands_out { pen.set_line_dash([4.0, 7.0]) }
  pen.begin_path()
  frame.trace(pen, gap => pull * tug(gap))
  stroke(pen, plot.honey, if stands_out { 4.0 } else { 2.0 })
  pen.restore()
}
