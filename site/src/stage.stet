// The canvas that the bubble is drawn on.
import browser
import ./art/painter { Painter }
import ./art/lens { Point }
import ./game
import ./rules/hex { Cell }

const max_canvas_pixels = 1800

fn animate(canvas: HTMLCanvasElement) {
  var painter = Painter()
  loop {
    now = await Window.next_frame()
    fit_to_screen(canvas)
    painter.paint(canvas, game.town, now / 1000.0)
  }
}

// Gives the canvas one pixel for each of the screen's, so that its lines are sharp.
fn fit_to_screen(canvas: HTMLCanvasElement) {
  size = (F64(canvas.client_width) * window.device_pixel_ratio).to_int_clamped(1, max_canvas_pixels)
  if canvas.width == size { return }
  canvas.width = size
  canvas.height = size
}

fn cell_under(event: PointerEvent) -> Cell? {
  share = Point { x: event.x / event.width - 0.5, y: event.y / event.height - 0.5 }
  lens.cell_under(share * lens.picture_size)
}

pub view Stage() {
  <div class="stage">
    <canvas
      id="bubble"
      role="img"
      aria-label="The bubble"
      on.click={if cell_under(event) is some(cell) { game.place_at(cell) }}
      on.mount={await animate(element)}
    ></canvas>
  </div>
}
