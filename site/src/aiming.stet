// Aiming at a cell and confirming it, with the mouse or the keys. Taps go on to fingers.stet.
import browser
import ./art/lens { Point }
import ./fingers
import ./hand
import ./play
import ./rules/hex { Cell }

// This lies over the canvas, and takes the player's aim.
pub view Surface() {
  var pressed: Cell? = none

  // A mouse that's dragged to another cell places nothing. A finger is allowed to wobble.
  fn release(event: PointerEvent) {
    cell = @pressed.take() else return
    if event.touch { return fingers.press(cell) }
    fingers.give_way()
    if cell_under(event) != cell { return }
    hand.aim_at(cell)
    play.confirm()
  }

  <div
    class="surface"
    role="application"
    tabindex="0"
    autofocus
    aria-label="The bubble. Aim with the arrow keys, and place or lift a tile with Enter."
    on.pointerdown={@pressed = if event.button == 0 { cell_under(event) } else { none }}
    // The first half of a double click may have closed a dialog, or used the last of a piece.
    on.mousedown={if event.click_count > 1 { @pressed = none }}
    on.pointermove={if not event.touch { hand.aim_at(cell_under(event)) }}
    on.pointerleave={if not event.touch { hand.aim_at(none) }}
    on.pointerup={release(event)}
    on.pointercancel={@pressed = none}
    on.keydown={press_key(event)}
    // Back can restore the page just as it was left, after a link to another town.
    on.mount={window.on_pagehide(_ => fingers.drop_aim())}
  ></div>
  if fingers.pending is some(pending) { <p class="tap-again">"Tap again to {pending.verb}"</p> }
}

fn cell_under(event: PointerEvent) -> Cell? {
  share = Point { x: event.x / event.width - 0.5, y: event.y / event.height - 0.5 }
  lens.cell_under(share * lens.picture_size)
}

fn press_enter() {
  if hand.aim is none { hand.aim_at(hex.center) } else { play.confirm() }
}

fn press_key(event: KeyEvent) {
  if event.ctrl or event.meta or event.alt { return }
  match event.key {
    "ArrowUp" => step(0, -1)
    "ArrowDown" => step(0, 1)
    "ArrowLeft" => step(-1, 0)
    "ArrowRight" => step(1, 0)
    "Enter" | " " => if not event.repeat { press_enter() }
    else => return
  }

  event.prevent_default()
}

// Rows of hexagons zigzag, so a step sideways goes up and down by turns to stay level.
fn step(across: Int, down: Int) {
  from = hand.aim else return hand.aim_at(hex.center)
  q = from.q + across
  r = from.r + down + from.q.floor_div(2) - q.floor_div(2)
  hand.aim_at(hex.cell_at(q, r) else from)
}
