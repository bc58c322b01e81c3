// A finger can't hover, so one tap aims, and a second confirms.
import ./hand
import ./play
import ./rules/hex { Cell }
import ./scene

pub table Pending | verb: Str {
  placement       | "place"
  lift            | "lift"
}

// Whether a finger has aimed, and not just the mouse or the arrows.
var is_aiming = false

// The move that another tap at the aim would make. The page asks for that tap.
pub live pending: Pending? = if not @is_aiming {
  none
} else if hand.forecast is some(forecast) and forecast.taking() > 0 {
  :placement
} else if hand.prospect is some(:allowed(_)) {
  :lift
} else {
  none
}

pub fn press(cell: Cell) {
  is_confirming = @pending is not none and hand.aim == cell
  @is_aiming = true
  hand.aim_at(cell)
  if not is_confirming { return }
  held = hand.piece
  play.confirm()

  // If that was the last of a piece, a finger has to aim the next one before it can place it.
  if hand.piece != held { drop_aim() }
}

// Leaves the aim to the mouse, which has just been clicked.
pub fn give_way() { @is_aiming = false }

pub fn drop_aim() {
  if @is_aiming { hand.aim_at(none) }
  @is_aiming = false
}

// A finger's aim was for a placement or for a lift, and one tap mustn't confirm the other. Nor does
// it outlast a look at another town.
task aim_afresh {
  restart on hand.is_lifting, scene.screen

  drop_aim()
}
