import browser
import ../device
import ../paint/curve
import ../paint/evidence
import ../paint/pen { fresh_pen }
import ../rules/findings { Findings }
import ../rules/pooled { Pooled }

pub table Kind | height: F64 | up: Str                               | across: Str {
  curve        | 322.0       | "How far clockwise the answer leaned" | "How far clockwise the feather before lay"
  steps        | 180.0       | "A bead for each use"                 | "The step, clockwise"
  habit        | 180.0       | "How far clockwise the answer missed" | "Where the feather’s tip pointed"
  shuffles     | 180.0       | "How many shuffles"                   | "Pull toward the feather before"
}

pub view Chart(kind: Kind, found: Findings) {
  <Frame kind={kind} on.canvas={paint(value, kind, found)}/>
}

pub view GroupCurve(pooled: Pooled) {
  <Frame kind={:curve} on.canvas={paint_group_curve(value, pooled)}/>
}

pub view CurveLegend() {
  <p class="legend">
    <span class="key-fit">"Best fit"</span>
    <span class="key-mean">"Average"</span>
    <span class="key-answer">"One answer"</span>
    <span class="key-beyond">"Off the chart"</span>
    <span class="key-chance">"What luck could fit"</span>
  </p>
}

view Frame(kind: Kind, on.canvas: HTMLCanvasElement) {
  <div class="chart">
    <small>{kind.up}</small>
    <canvas
      id={kind.name}
      key={device.size.0}
      role="img"
      aria-label="A chart. Upward: {kind.up}. Across: {kind.across}."
      style.height="{kind.height}px"
      on.mount={on.canvas(element)}
    ></canvas>
    <small class="across">{kind.across}</small>
  </div>
}

fn paint(canvas: HTMLCanvasElement, kind: Kind, found: Findings) {
  width = F64(canvas.client_width)
  pen = fresh_pen(canvas, width, kind.height, device.sharpness()) else return
  match kind {
    :curve => curve.of_player(found).draw(pen, width, kind.height)
    :steps => evidence.draw_steps(pen, width, kind.height, found)
    :habit => evidence.draw_habit(pen, width, kind.height, found)
    :shuffles => evidence.draw_shuffles(pen, width, kind.height, found)
  }
}

fn paint_group_curve(canvas: HTMLCanvasElement, pooled: Pooled) {
  width = F64(canvas.client_width)
  pen = fresh_pen(canvas, width, Kind.curve.height, device.sharpness()) else return
  curve.of_group(pooled).draw(pen, width, Kind.curve.height)
}
