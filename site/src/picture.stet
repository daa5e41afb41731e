// The one way to draw on a canvas.
import browser
import ./device
import ./paint/pen { Pen }

// Paints with a pen that measures the canvas as `width` by `height`. A browser whose graphics
// restart wipes the canvas and resets its pen, so `paint` is then stopped, if need be, and begun
// again.
pub fn keep_painted(canvas: HTMLCanvasElement, width: F64, height: F64, paint: fn(Pen)) {
  loop {
    pen = fresh_pen(canvas, width, height) else return
    await race(
      () => { _ = await canvas.next_contextrestored() },
      () => {
        await paint(pen)
        await sleep(forever)
      },
    )
  }
}

fn fresh_pen(canvas: HTMLCanvasElement, width: F64, height: F64) -> Pen? {
  sharpness = device.sharpness()
  canvas.width = (width * sharpness).round()
  canvas.height = (height * sharpness).round()
  pen = try canvas.get_context("2d")
  pen.scale(sharpness, sharpness)
  pen
}
