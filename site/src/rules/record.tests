import ./film { Film }
import ./helpers { at, choose_move }

// For tests that only have to tell towns apart, and don't build them.
pub fn made_up(seed: Seed, take moves: List<Move>) -> Built { Built { seed, moves } }

test "a replay stops at the first move that's refused" {
  moves = [
    Move { piece: :crystal, cell: at(0, 0) },
    Move { piece: :street, cell: at(0, -1) },
    Move { piece: :street, cell: at(0, -5) },
    Move { piece: :street, cell: at(0, -2) },
  ]
  expect replay(Film {}, moves).moves == moves[..2]
}

test "a record builds just the town that replaying it gives" (
  seed: Seed,
  choices: [u16; 6],
  strays: List<Move>,
) {
  var town = Town(film.blow(seed))
  for choice in choices { town.place(choose_move(town, choice) else continue) }
  for kept in 0..=town.moves.size {
    saved = Record { seed, moves: town.moves[..kept] + strays }
    its_own = saved.replay()
    expect its_own.is_of(saved)
    expect not its_own.is_of(Record { ..saved, seed: (seed + 1) % film.seed_count })
    for size in 0..=town.moves.size {
      other = Record { seed, moves: town.moves[..size] }.replay()
      expect other.is_of(saved) == (other.built == its_own.built)
    }
  }
}
