// The frame of a chart, which turns values into places on a canvas.
import browser
import ./pen { Disc, Pen, fill_disc, line, stroke, trace_disc }

pub const honey = "#f6b73c"
pub const cream = "#f7ecd6"
pub const faded = "#bdb59f"
pub const chance_color = "#3d5a58"

const left = 38.0
const right = 16.0
const top = 12.0
const bottom = 26.0

// Values run from -limit at `left` to limit at `right`.
pub data Scale { left: F64, right: F64, limit: F64 }

pub fn Scale.x(self, value: F64) -> F64 { @left + (value / @limit + 1.0) / 2.0 * (@right - @left) }

// Values run from -x_limit to x_limit across, and from y_low to y_high upward. `margin` is extra
// room above and below them.
pub data Plot { width: F64, height: F64, x_limit: F64, y_low: F64, y_high: F64, margin: F64 = 0.0 }

pub fn Plot.x(self, value: F64) -> F64 {
  Scale { left, right: @width - right, limit: @x_limit }.x(value)
}

pub fn Plot.y(self, value: F64) -> F64 {
  top + @margin + (@y_high - value) / (@y_high - @y_low) * (@height - top - bottom - 2.0 * @margin)
}

// A multiple of `unit` that's beyond all the values, on either side of zero.
pub fn limit_for(values: [F64], unit: F64) -> F64 {
  largest = values.map(value => value.abs()).max() else 0.0
  ((largest * 1.1 / unit).floor() + 1.0) * unit
}

pub fn label(
  pen: Pen,
  text: Str,
  x: F64,
  y: F64,
  align: CanvasTextAlign = :center,
  color: Str = faded,
) {
  pen.font = "12px system-ui, sans-serif"
  pen.text_align = align
  pen.text_baseline = :middle
  pen.fill_style = color
  pen.fill_text(text, x, y)
}

// The value and the color of each line in a grid from -limit to limit. The one at zero is brighter.
pub fn grid_lines(limit: F64) -> List<(F64, Str)> {
  [-1.0, -0.5, 0.0, 0.5, 1.0].map(share => {
    (share * limit, if share == 0.0 { "#ffffff50" } else { "#ffffff14" })
  })
}

pub fn Plot.draw_degree_lines(self, pen: Pen) {
  for (value, color) in grid_lines(@y_high) {
    line(pen, (left, @y(value)), (@width - right, @y(value)), color, 1.0)
    label(pen, degrees_text(value), left - 7.0, @y(value), align: :right)
  }
}

pub fn Plot.label_x(self, pen: Pen, value: F64, text: Str) {
  label(pen, text, @x(value), @height - 10.0)
}

pub fn Plot.label_degrees(self, pen: Pen, values: [F64]) {
  for value in values { @label_x(pen, value, degrees_text(value)) }
}

pub fn degrees_text(value: F64) -> Text { "{value.to_fixed(0).replace("-", "−")}°" }

// Adds a curve over each whole degree of the chart's width to the pen's path.
pub fn Plot.trace(self, pen: Pen, height_at: fn(Int) -> F64) {
  limit = @x_limit.to_int() else panic("a chart's width is finite")
  for degrees in -limit..=limit { pen.line_to(@x(F64(degrees)), @y(height_at(degrees))) }
}

// One answer. If it's off the chart, it's drawn as a ring at the edge.
pub fn Plot.draw_speck(self, pen: Pen, x: F64, y: F64) {
  speck = Disc { x: @x(x), y: @y(y.clamp(@y_low, @y_high)), radius: 2.2 }
  if @y_low <= y <= @y_high {
    fill_disc(pen, speck, "#f7ecd670")
  } else {
    trace_disc(pen, speck)
    stroke(pen, "#f7ecd670", 1.0)
  }
}
