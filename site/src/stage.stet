// The canvas that the bubble is drawn on.
import browser
import ./aiming { Surface }
import ./art/painter { Frame, Painter }
import ./art/drawing
import ./art/guides
import ./game
import ./hand
import ./scene

const max_canvas_pixels = 1800

// Whether the browser has wiped one of the painter's layers since the last frame.
var is_layer_wiped = false

fn animate(canvas: HTMLCanvasElement) {
  var painter = Painter()
  for layer in painter.layers() { layer.on_contextrestored(_ => @is_layer_wiped = true) }
  loop {
    now = await Window.next_frame()
    if @is_layer_wiped {
      @is_layer_wiped = false
      painter.start_over()
    }

    fit_to_screen(canvas)
    seconds = if scene.prefers_stillness() { none } else { some(now / 1000.0) }
    is_building = scene.screen == :building
    frame = Frame { is_building, seconds }
    pen = painter.paint(canvas, scene.town, frame)
    if scene.screen != :welcome { painter.mark_wishes(pen, scene.town, frame) }
    if is_building {
      guides.draw_openings(pen, hand.openings, seconds else 0.0)
      if hand.forecast is some(forecast) { guides.draw_forecast(pen, forecast) }
      if hand.prospect is some(prospect) and hand.aim is some(aim) {
        guides.draw_prospect(pen, game.town, prospect, aim)
      }
    } else if scene.spotlight is some(cell) {
      guides.draw_spotlight(pen, cell)
    }
  }
}

// Gives the canvas one pixel for each of the screen's, so that its lines are sharp.
fn fit_to_screen(canvas: HTMLCanvasElement) {
  size = (F64(canvas.client_width) * window.device_pixel_ratio).to_int_clamped(1, max_canvas_pixels)
  if (canvas.width, canvas.height) != (size, size) { drawing.resize(canvas, size) }
}

pub view Stage() {
  <div class="stage">
    <div class="globe">
      <canvas
        id="bubble"
        role="img"
        aria-label="A snowflake of {scene.town.ice.tiles.size.with_noun("tile", "tiles")} on a soap bubble"
        on.mount={await animate(element)}
      ></canvas>
      if scene.screen == :building { <Surface/> }
    </div>
  </div>
}
