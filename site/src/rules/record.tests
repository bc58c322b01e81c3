import ./film { Film }
import ./helpers { at }

test "a replay stops at the first move that's refused" {
  moves = [
    Move { piece: :crystal, cell: at(0, 0) },
    Move { piece: :street, cell: at(0, -1) },
    Move { piece: :street, cell: at(0, -5) },
    Move { piece: :street, cell: at(0, -2) },
  ]
  expect replay(Film {}, moves).moves == moves[..2]
}
