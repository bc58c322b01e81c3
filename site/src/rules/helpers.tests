import ./film { Film, Ground }
import ./hex { Cell, Coordinate, center }
import ./pieces { Piece }
import ./town { Move, Town }

pub fn at(q: Coordinate, r: Coordinate) -> Cell { Cell { q, r } }

// A town on a film that's clear but for these marks, with its first crystal in place.
pub fn town_on(marks: [(Cell, Ground)] = []) -> Town {
  var town = Town(Film { marks: Map.of(marks, mark => mark) })
  town.place(Move { piece: :crystal, cell: center })
  town
}

pub fn build(edit town: Town, piece: Piece, q: Coordinate, r: Coordinate) {
  town.place(Move { piece, cell: at(q, r) })
}

// Runs streets along the six spokes, out to this ring.
pub fn build_spokes(edit town: Town, length: Coordinate) {
  for ring in 1..=length { build(edit town, :street, 0, -ring) }
}

// Turns any numbers into a move that the town accepts, unless it has no room for that piece.
pub fn choose_move(town: Town, choice: u16) -> Move? {
  piece = if town.moves.is_empty() { Piece.crystal } else { Piece.all[1 + choice % 3] }
  cells = hex.all_cells().filter(cell => town.would_take(piece, cell))
  if cells.is_empty() or town.left_of(piece) == 0 { return none }
  Move { piece, cell: cells[choice / 3 % cells.size] }
}
