import ./film { Film }
import ./helpers { at, choose_move }

test "a replay stops at the first move that's refused" {
  moves = [
    Move { piece: :crystal, cell: at(0, 0) },
    Move { piece: :street, cell: at(0, -1) },
    Move { piece: :street, cell: at(0, -5) },
    Move { piece: :street, cell: at(0, -2) },
  ]
  expect replay(Film {}, moves).moves == moves[..2]
}

test "a record builds just the town that replaying it gives" (
  seed: Seed,
  choices: [u16; 6],
  strays: List<Move>,
) {
  var town = Town(film.blow(seed))
  for choice in choices { town.place(choose_move(town, choice) else continue) }
  for kept in 0..=town.moves.size {
    saved = Record { seed, moves: town.moves[..kept] + strays }
    built = replay(town.film, saved.moves)
    expect saved.builds(seed, built) and not saved.builds((seed + 1) % film.seed_count, built)
    for size in 0..=town.moves.size {
      other = replay(town.film, town.moves[..size])
      expect saved.builds(seed, other) == (other.moves == built.moves)
    }
  }
}
