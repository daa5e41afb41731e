// Each player's own pull as a drop on a stalk, a row each, with the group's as a line through them.
import browser
import unicode
import ../wording { signed_pull }
import ./amber
import ./brooch
import ./pen { Disc, Pen, line, stroke, trace_disc, within }
import ./plot { Scale }

const top = 30.0
const bottom = 44.0

// The rows share this height, so that even a full group can be seen at once on a phone.
const most_rows_height = 560.0
const tallest_row = 56.0
const thinnest_named_row = 15.0

pub data Row { name: Text, pull: F64 }

pub data Pulls { rows: List<Row>, group: F64 }

fn Pulls.row_height(self) -> F64 { min(most_rows_height / F64(@rows.size), tallest_row) }
fn Pulls.has_names(self) -> Bool { @row_height() >= thinnest_named_row }
fn Pulls.y(self, at: Int) -> F64 { top + (F64(at) + 0.5) * @row_height() }

pub fn Pulls.height(self) -> F64 { top + F64(@rows.size) * @row_height() + bottom }

pub fn Pulls.row_nearest(self, y: F64) -> Int {
  ((y - top) / @row_height()).floor().to_int_clamped(0, @rows.size - 1)
}

pub fn Pulls.draw(self, pen: Pen, width: F64, picked: Int) {
  limit = plot.limit_for(@rows.map(row => row.pull), 2.0)
  scale = if @has_names() {
    Scale { left: min(width * 0.3, 140.0), right: width - 54.0, limit }
  } else {
    Scale { left: 20.0, right: width - 20.0, limit }
  }

  pen.fill_style = "#f7ecd61c"
  pen.fill_rect(0, @y(picked) - @row_height() / 2.0, width, @row_height())
  @draw_axes(pen, scale)
  for at, row in @rows {
    @draw_drop(pen, scale, at)
    if not @has_names() { continue }
    color = if at == picked { plot.cream } else { plot.faded }
    plot.label(pen, signed_pull(row.pull), width - 6.0, @y(at), align: :right, color: color)
    name = shortened(pen, row.name, scale.left - 14.0)
    plot.label(pen, name, 6.0, @y(at), align: :left, color: color)
  }

  x = scale.x(@group).round()
  line(pen, (x, top - 8.0), (x, @height() - bottom), plot.honey, 2.0)
  plot.label(
    pen,
    "the group {signed_pull(@group)}",
    x.clamp(56.0, width - 56.0),
    10.0,
    color: plot.honey,
  )
  @mark_picked(pen, scale, picked)
}

fn Pulls.draw_axes(self, pen: Pen, scale: Scale) {
  floor = @height() - bottom
  for (pull, color) in plot.grid_lines(scale.limit) {
    x = scale.x(pull)
    line(pen, (x, top), (x, floor), color, 1.0)
    plot.label(pen, plot.degrees_text(pull), x, floor + 14.0)
  }

  plot.label(pen, "← away", scale.x(0.0) - 16.0, floor + 34.0, align: :right)
  plot.label(pen, "toward →", scale.x(0.0) + 16.0, floor + 34.0, align: :left)
}

fn Pulls.drop(self, scale: Scale, at: Int) -> Disc {
  Disc { x: scale.x(@rows[at].pull), y: @y(at), radius: (@row_height() * 0.42).clamp(3.2, 11.0) }
}

fn Pulls.draw_drop(self, pen: Pen, scale: Scale, at: Int) {
  drop = @drop(scale, at)
  line(pen, (scale.x(0.0), drop.y), (drop.x, drop.y), brooch.gold, drop.radius * 0.35)
  within(pen, drop, () => {
    amber.draw_clear(pen)
    amber.draw_gloss(pen)
  })
}

// Where the rows are too thin for names, the picked one's goes on the side that its stalk leaves
// empty.
fn Pulls.mark_picked(self, pen: Pen, scale: Scale, picked: Int) {
  (row, drop) = (@rows[picked], @drop(scale, picked))
  trace_disc(pen, Disc { ..drop, radius: drop.radius + 2.0 })
  stroke(pen, plot.cream, 2.0)
  if @has_names() { return }
  text = "{shortened(pen, row.name, scale.x(0.0) - 70.0)}: {signed_pull(row.pull)}"
  if row.pull < 0.0 {
    plot.label(pen, text, scale.x(0.0) + 10.0, drop.y, align: :left, color: plot.cream)
  } else {
    plot.label(pen, text, scale.x(0.0) - 10.0, drop.y, align: :right, color: plot.cream)
  }
}

// This measures in the font of the last label that was drawn.
fn shortened(pen: Pen, name: Str, room: F64) -> Text {
  var text: Text = name
  for kept in reverse 1..unicode.grapheme_count(name) {
    if pen.measure_text(text).width <= room { break }
    text = "{unicode.first_graphemes(name, kept)}…"
  }

  text
}
