// What the drawings need to know about the window.
import browser

pub var size = Window.size()

task follow_size {
  loop {
    await Window.wait_for(["resize"])
    @size = Window.size()
  }
}

// Any finer than this costs more than it shows.
pub fn sharpness() -> F64 { min(window.device_pixel_ratio, 2.0) }
