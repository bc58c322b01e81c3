// The town that's being built, and what the player has in hand.
import ./rules/film
import ./rules/hex { Cell }
import ./rules/pieces { Piece }
import ./rules/record { Record }
import ./rules/town { Move }

var current = Record { seed: 7 }
var chosen = Piece.street

live seed = @current.seed
live ground = film.blow(@seed)
pub live town = record.replay(@ground, @current.moves)

// This is the piece that was chosen, for as long as there's one to place.
pub live piece_in_hand: Piece? = if @town.moves.is_empty() {
  Piece.crystal
} else {
  [@chosen, :street, :spire, :fern].first_where(piece => @town.left_of(piece) > 0)
}

pub fn choose(piece: Piece) { @chosen = piece }

pub fn place_at(cell: Cell) {
  move = Move { piece: @piece_in_hand else return, cell }
  if @town.refusal_of(move) is none { @current.moves = @town.moves + [move] }
}
