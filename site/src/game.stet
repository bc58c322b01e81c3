// The town that's being built, and what the player has in hand.
import ./rules/census
import ./rules/film
import ./rules/forecast { Forecast }
import ./rules/hex { Cell }
import ./rules/pieces { Piece }
import ./rules/record { Record }
import ./rules/town { Move }

var current = Record { seed: 7 }
var chosen = Piece.street

// The cell that the player is aiming at.
pub var aim: Cell? = none

live seed = @current.seed
live ground = film.blow(@seed)
pub live town = record.replay(@ground, @current.moves)

// This is the piece that was chosen, for as long as there's one to place.
pub live piece_in_hand: Piece? = if @town.moves.is_empty() {
  Piece.crystal
} else {
  [@chosen, :street, :spire, :fern].first_where(piece => @town.left_of(piece) > 0)
}

pub live sprites = census.sprites_in(@town)

pub live openings = hex.all_cells().filter(cell => {
  @piece_in_hand is some(piece) and @town.would_take(piece, cell)
})

live aimed_move = move_at(@aim)
pub live outlook: Forecast? = @aimed_move.map(move => forecast.of(@town, move))

fn move_at(cell: Cell?) -> Move? { Move { piece: try @piece_in_hand, cell: try cell } }

pub fn aim_at(cell: Cell?) {
  if cell != @aim { @aim = cell }
}

pub fn choose(piece: Piece) { @chosen = piece }

pub fn place() {
  move = @aimed_move else return
  if @town.refusal_of(move) is none { @current.moves = @town.moves + [move] }
}
