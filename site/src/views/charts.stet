import browser
import ../device
import ../paint/curve
import ../paint/evidence
import ../paint/pen { Pen }
import ../picture { keep_painted }
import ../rules/findings { Findings }
import ../rules/pooled { Pooled }

pub table Kind | height: F64 | up: Str                               | across: Str {
  curve        | 322.0       | "How far clockwise the answer leaned" | "How far clockwise the feather before lay"
  steps        | 180.0       | "A bead for each use"                 | "The step, clockwise"
  habit        | 180.0       | "How far clockwise the answer missed" | "Where the feather’s tip pointed"
  shuffles     | 180.0       | "How many shuffles"                   | "Pull toward the feather before"
}

pub view Chart(kind: Kind, found: Findings) {
  <Frame kind={kind} on.paint={paint(value.pen, value.width, kind, found)}/>
}

pub view GroupCurve(pooled: Pooled) {
  <Frame
    kind={:curve}
    on.paint={curve.of_group(pooled).draw(value.pen, value.width, Kind.curve.height)}
  />
}

pub view CurveLegend() {
  <p class="legend">
    <span class="key-fit">"Best fit"</span>
    <span class="key-mean">"Average"</span>
    <span class="key-answer">"One answer"</span>
    <span class="key-beyond">"Off the chart"</span>
    <span class="key-chance">"What luck could fit"</span>
  </p>
}

data Surface { pen: Pen, width: F64 }

view Frame(kind: Kind, on.paint: Surface) {
  <div class="chart">
    <small>{kind.up}</small>
    <canvas
      id={kind.name}
      key={device.size.0}
      role="img"
      aria-label="A chart. Upward: {kind.up}. Across: {kind.across}."
      style.height="{kind.height}px"
      on.mount={
        width = F64(element.client_width)
        await keep_painted(element, width, kind.height, pen => {
          _ = on.paint(Surface { pen, width })
        })
      }
    ></canvas>
    <small class="across">{kind.across}</small>
  </div>
}

fn paint(pen: Pen, width: F64, kind: Kind, found: Findings) {
  match kind {
    :curve => curve.of_player(found).draw(pen, width, kind.height)
    :steps => evidence.draw_steps(pen, width, kind.height, found)
    :habit => evidence.draw_habit(pen, width, kind.height, found)
    :shuffles => evidence.draw_shuffles(pen, width, kind.height, found)
  }
}
