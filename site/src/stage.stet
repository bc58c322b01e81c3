// The canvas that the bubble is drawn on.
import browser
import ./art/painter { Painter }
import ./art/guides
import ./art/lens { Point }
import ./game
import ./rules/hex { Cell }

const max_canvas_pixels = 1800

fn animate(canvas: HTMLCanvasElement) {
  var painter = Painter()
  loop {
    now = await Window.next_frame()
    fit_to_screen(canvas)
    seconds = now / 1000.0
    pen = painter.paint(canvas, game.town, seconds)
    guides.draw_openings(pen, game.openings, seconds)
    if game.outlook is some(forecast) { guides.draw_forecast(pen, forecast) }
  }
}

// Gives the canvas one pixel for each of the screen's, so that its lines are sharp.
fn fit_to_screen(canvas: HTMLCanvasElement) {
  size = (F64(canvas.client_width) * window.device_pixel_ratio).to_int_clamped(1, max_canvas_pixels)
  if canvas.width == size { return }
  canvas.width = size
  canvas.height = size
}

fn cell_under(event: PointerEvent) -> Cell? {
  share = Point { x: event.x / event.width - 0.5, y: event.y / event.height - 0.5 }
  lens.cell_under(share * lens.picture_size)
}

// A finger can't hover, so its first tap on a cell only aims, and a second one places the tile.
fn press(cell: Cell?, aims_first: Bool = false) {
  was_aimed = game.aim == cell
  game.aim_at(cell)
  if was_aimed or not aims_first { game.place() }
}

fn press_key(event: KeyEvent) {
  if event.ctrl or event.meta or event.alt { return }
  match event.key {
    "ArrowUp" => step(0, -1)
    "ArrowDown" => step(0, 1)
    "ArrowLeft" => step(-1, 0)
    "ArrowRight" => step(1, 0)
    "Enter" | " " => if not event.repeat { press(game.aim else hex.center, aims_first: true) }
    else => return
  }

  event.prevent_default()
}

// Rows of hexagons zigzag, so a step sideways goes up and down by turns to stay level.
fn step(across: Int, down: Int) {
  from = game.aim else return game.aim_at(hex.center)
  q = from.q + across
  r = from.r + down + from.q.floor_div(2) - q.floor_div(2)
  game.aim_at(hex.cell_at(q, r) else from)
}

pub view Stage() {
  var is_finger = false

  <div class="stage">
    <canvas
      id="bubble"
      role="application"
      tabindex="0"
      aria-label="The bubble. Aim with the arrow keys, and place a tile with Enter."
      on.pointerdown={@is_finger = event.touch}
      on.pointermove={if not event.touch { game.aim_at(cell_under(event)) }}
      on.pointerleave={if not event.touch { game.aim_at(none) }}
      on.click={press(cell_under(event), aims_first: @is_finger)}
      on.keydown={press_key(event)}
      on.mount={await animate(element)}
    ></canvas>
  </div>
}
