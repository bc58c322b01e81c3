// The canvas that the bubble is drawn on.
import browser
import ./art/painter { Painter }
import ./rules/film

const max_canvas_pixels = 1800

fn animate(canvas: HTMLCanvasElement) {
  var painter = Painter(film.blow(7))
  loop {
    now = await Window.next_frame()
    fit_to_screen(canvas)
    painter.paint(canvas, now / 1000.0)
  }
}

// Gives the canvas one pixel for each of the screen's, so that its lines are sharp.
fn fit_to_screen(canvas: HTMLCanvasElement) {
  size = (F64(canvas.client_width) * window.device_pixel_ratio).to_int_clamped(1, max_canvas_pixels)
  if canvas.width == size { return }
  canvas.width = size
  canvas.height = size
}

pub view Stage() {
  <div class="stage">
    <canvas
      id="bubble"
      role="img"
      aria-label="The bubble"
      on.mount={await animate(element)}
    ></canvas>
  </div>
}
