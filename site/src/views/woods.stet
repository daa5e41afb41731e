// The picture that fills the window while the game is played.
import browser
import ../device
import ../paint/forest
import ../paint/pen { fresh_pen }
import ../paint/stage { Stage }
import ../play

live stage = Stage { width: F64(device.size.0), height: F64(device.size.1) }

fn paint_forest(canvas: HTMLCanvasElement) {
  pen = fresh_pen(canvas, @stage.width, @stage.height, device.sharpness()) else return
  forest.draw(pen, @stage.width, @stage.height, @stage.knot())
}

fn animate_stage(canvas: HTMLCanvasElement) {
  pen = fresh_pen(canvas, @stage.width, @stage.height, device.sharpness()) else return
  loop {
    now = await Window.next_frame()
    @stage.draw(pen, play.game, now / 1000.0)
  }
}

pub view Woods() {
  // The key starts both canvases afresh whenever the window changes size.
  <div class="woods" aria-hidden="true" key="{@stage.width} by {@stage.height}">
    <canvas on.mount={paint_forest(element)}></canvas>
    <canvas id="stage" on.mount={await animate_stage(element)}></canvas>
  </div>
}
