// The town that's shown before the player has one.
import ./rules/hex { Cell, Coordinate }
import ./rules/pieces { Piece }
import ./rules/record { Record }
import ./rules/town { Move }

const plan: List<(Piece, Coordinate, Coordinate)> = [
  (:crystal, 0, 0), (:street, 0, -1), (:street, 0, -2), (:street, 0, -3), (:spire, 1, -2),
  (:street, 0, -4), (:street, 1, -5), (:street, -1, -4), (:street, 0, -5), (:street, 2, -6),
  (:street, -2, -4), (:street, 3, -6), (:street, 0, -6), (:street, 0, -7), (:fern, 1, -4),
  (:fern, -1, -3), (:fern, 3, -7), (:fern, -3, -4), (:street, 1, -8), (:street, -1, -7),
  (:street, 0, -8), (:spire, 2, -9), (:spire, -2, -7), (:fern, 1, -9), (:fern, -1, -8),
  (:spire, 0, -9),
]

pub const showcase = Record {
  seed: 840,
  moves: plan.map(((piece, q, r)) => Move { piece, cell: Cell { q, r } }),
}.replay().built
