// The canvas that the bubble is drawn on.
import browser
import ./art/painter { Frame, Painter }
import ./art/drawing
import ./art/guides
import ./art/lens { Point }
import ./game
import ./hand
import ./play
import ./rules/hex { Cell }
import ./scene

const max_canvas_pixels = 1800

// Whether the browser has wiped one of the painter's layers since the last frame.
var is_layer_wiped = false

fn animate(canvas: HTMLCanvasElement) {
  var painter = Painter()
  for layer in painter.layers() { layer.on_contextrestored(_ => @is_layer_wiped = true) }
  loop {
    now = await Window.next_frame()
    if @is_layer_wiped {
      @is_layer_wiped = false
      painter.start_over()
    }

    fit_to_screen(canvas)
    seconds = if scene.prefers_stillness() { none } else { some(now / 1000.0) }
    is_building = scene.screen == :building
    frame = Frame { is_building, seconds }
    pen = painter.paint(canvas, scene.town, frame)
    if scene.screen != :welcome { painter.mark_wishes(pen, scene.town, frame) }
    if is_building {
      guides.draw_openings(pen, hand.openings, seconds else 0.0)
      if hand.forecast is some(forecast) { guides.draw_forecast(pen, forecast) }
      if hand.prospect is some(prospect) and hand.aim is some(aim) {
        guides.draw_prospect(pen, game.town, prospect, aim)
      }
    } else if scene.spotlight is some(cell) {
      guides.draw_spotlight(pen, cell)
    }
  }
}

// Gives the canvas one pixel for each of the screen's, so that its lines are sharp.
fn fit_to_screen(canvas: HTMLCanvasElement) {
  size = (F64(canvas.client_width) * window.device_pixel_ratio).to_int_clamped(1, max_canvas_pixels)
  if (canvas.width, canvas.height) != (size, size) { drawing.resize(canvas, size) }
}

fn cell_under(event: PointerEvent) -> Cell? {
  share = Point { x: event.x / event.width - 0.5, y: event.y / event.height - 0.5 }
  lens.cell_under(share * lens.picture_size)
}

var is_finger_aiming = false

// What the page asks of a finger, if there's a move to confirm at the cell that's aimed at.
live prompt: Text? = if not @is_finger_aiming {
  none
} else if hand.forecast is some(forecast) and forecast.taking() > 0 {
  "Tap again to place"
} else if hand.prospect is some(:allowed(_)) {
  "Tap again to lift"
} else {
  none
}

fn drop_finger_aim() {
  if @is_finger_aiming { hand.aim_at(none) }
  @is_finger_aiming = false
}

// A finger's aim was for a placement or for a lift, and one tap mustn't confirm the other. Nor does
// it outlast a look at another town.
task aim_afresh {
  restart on hand.is_lifting, scene.screen

  drop_finger_aim()
}

// A finger can't hover, so a tap only aims, unless the page is already asking for it.
fn press_by_finger(cell: Cell) {
  is_asked_for = @prompt is not none and hand.aim == cell
  @is_finger_aiming = true
  hand.aim_at(cell)
  if not is_asked_for { return }
  held = hand.piece
  play.confirm()

  // If that was the last of a piece, a finger has to aim the next one before it can place it.
  if hand.piece != held { drop_finger_aim() }
}

fn press_enter() {
  if hand.aim is none { hand.aim_at(hex.center) } else { play.confirm() }
}

fn press_key(event: KeyEvent) {
  if event.ctrl or event.meta or event.alt { return }
  match event.key {
    "ArrowUp" => step(0, -1)
    "ArrowDown" => step(0, 1)
    "ArrowLeft" => step(-1, 0)
    "ArrowRight" => step(1, 0)
    "Enter" | " " => if not event.repeat { press_enter() }
    else => return
  }

  event.prevent_default()
}

// Rows of hexagons zigzag, so a step sideways goes up and down by turns to stay level.
fn step(across: Int, down: Int) {
  from = hand.aim else return hand.aim_at(hex.center)
  q = from.q + across
  r = from.r + down + from.q.floor_div(2) - q.floor_div(2)
  hand.aim_at(hex.cell_at(q, r) else from)
}

pub view Stage() {
  <div class="stage">
    <div class="globe">
      <canvas
        id="bubble"
        role="img"
        aria-label="A snowflake of {scene.town.ice.tiles.size.with_noun("tile", "tiles")} on a soap bubble"
        on.mount={await animate(element)}
      ></canvas>
      if scene.screen == :building { <BuildingSite/> }
    </div>
  </div>
}

// This lies over the canvas, and takes the player's aim.
view BuildingSite() {
  var pressed: Cell? = none

  // A mouse that's dragged to another cell places nothing. A finger is allowed to wobble.
  fn release(event: PointerEvent) {
    cell = @pressed.take() else return
    if event.touch { return press_by_finger(cell) }
    @is_finger_aiming = false
    if cell_under(event) != cell { return }
    hand.aim_at(cell)
    play.confirm()
  }

  <div
    class="surface"
    role="application"
    tabindex="0"
    autofocus
    aria-label="The bubble. Aim with the arrow keys, and place or lift a tile with Enter."
    on.pointerdown={@pressed = if event.button == 0 { cell_under(event) } else { none }}
    // The first half of a double click may have closed a dialog, or used the last of a piece.
    on.mousedown={if event.click_count > 1 { @pressed = none }}
    on.pointermove={if not event.touch { hand.aim_at(cell_under(event)) }}
    on.pointerleave={if not event.touch { hand.aim_at(none) }}
    on.pointerup={release(event)}
    on.pointercancel={@pressed = none}
    on.keydown={press_key(event)}
    // Back can restore the page just as it was left, after a link to another town.
    on.mount={window.on_pagehide(_ => drop_finger_aim())}
  ></div>
  if @prompt is some(prompt) { <p class="tap-again">{prompt}</p> }
}
