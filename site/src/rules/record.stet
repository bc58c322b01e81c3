// All that has to be kept of a town. The rest is worked out by building it again.
import json { Json }
import ./film { Seed }
import ./town { Move, Town }

pub data Record { seed: Seed, moves: List<Move> = [] }
pub Record is Json

// A record may have been changed by hand, so it's only followed up to a move that's refused.
pub fn replay(film: film.Film, moves: [Move]) -> Town {
  claim terminates
  claim never panics
  claim identical(result.film, film) and result.moves == moves[..result.moves.size]
  claim if moves.get(result.moves.size) is some(next) { result.refusal_of(next) is not none }

  var town = Town(film)
  for done, move in moves {
    invariant identical(town.film, film) and town.moves == moves[..done]

    town.place(move) catch _ { break }
  }

  town
}

// Whether replaying the record gives `town`, which is on this bubble. It needs no replay, so it can
// be asked of a whole album.
pub fn Record.builds(self, seed: Seed, town: Town) -> Bool {
  if @seed != seed or not @moves.starts_with(town.moves) { return false }
  next = @moves.get(town.moves.size) else return true
  town.refusal_of(next) is not none
}
