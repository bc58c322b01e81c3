// What the player holds, which is a tile or Lift, where it's aimed, and what it would do there.
import ./game
import ./rules/forecast { Forecast }
import ./rules/hex { Cell }
import ./rules/lift { Prospect }
import ./rules/pieces { Piece }
import ./rules/town { Move }

var chosen = Piece.street
var wants_to_lift = false

pub var aim: Cell? = none

live is_bare = game.town.moves.is_empty()
pub live is_lifting = @wants_to_lift and not @is_bare

// This is the piece that was chosen, for as long as there's one to place and Lift is off.
pub live piece: Piece? = if @is_bare {
  Piece.crystal
} else if @is_lifting {
  none
} else {
  [@chosen, :street, :spire, :fern].first_where(it => game.town.left_of(it) > 0)
}

// The cells where the piece would take.
pub live openings =
  hex.all_cells().filter(cell => { @piece is some(piece) and game.town.would_take(piece, cell) })

pub live move = move_at(@aim)

// What placing or lifting at the aim would do. There's never both.
pub live forecast: Forecast? = @move.map(it => forecast.of(game.town, it))

pub live prospect: Prospect? = if @is_lifting {
  @aim.map(cell => lift.at(game.town, cell))
} else {
  none
}

fn move_at(cell: Cell?) -> Move? { Move { piece: try @piece, cell: try cell } }

pub fn aim_at(cell: Cell?) {
  if cell != @aim { @aim = cell }
}

// Picks a piece from the tray, if there's one to place.
pub fn choose(piece: Piece) {
  if not @is_bare and game.town.left_of(piece) > 0 { pick_up(piece) }
}

pub fn pick_up(piece: Piece) {
  @chosen = piece
  stop_lifting()
}

pub fn toggle_lift() { @wants_to_lift = not @is_lifting and not @is_bare }

pub fn stop_lifting() { @wants_to_lift = false }

// Otherwise Lift would come back on with the first crystal of a town that another tab has begun.
task stop_lifting_on_a_bare_bubble {
  run while @is_bare

  stop_lifting()
}
