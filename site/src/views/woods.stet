// The picture that fills the window while the game is played.
import browser
import ../device
import ../paint/forest
import ../paint/stage { Stage }
import ../picture { keep_painted }
import ../play

live stage = Stage { width: F64(device.size.0), height: F64(device.size.1) }

fn paint_forest(canvas: HTMLCanvasElement) {
  await keep_painted(canvas, @stage.width, @stage.height, pen => {
    forest.draw(pen, @stage.width, @stage.height, @stage.knot())
  })
}

// Calls `when_blank` in each frame that the browser can't draw.
fn animate_stage(canvas: HTMLCanvasElement, when_blank: fn()) {
  await keep_painted(canvas, @stage.width, @stage.height, pen => {
    loop {
      now = await Window.next_frame()

      // A browser that can't tell is taken to be drawing.
      is_blank = pen.is_context_lost() catch _ { false }
      if is_blank { when_blank() }
      @stage.draw(pen, play.game, now / 1000.0)
    }
  })
}

pub view Woods() {
  // The key starts both canvases afresh whenever the window changes size.
  <div class="woods" aria-hidden="true" key="{@stage.width} by {@stage.height}">
    <canvas on.mount={await paint_forest(element)}></canvas>
    <canvas
      id="stage"
      on.mount={await animate_stage(element, () => play.pause_for_blank_stage())}
    ></canvas>
  </div>
}
