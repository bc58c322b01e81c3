// All that has to be kept of a town. The rest is worked out by building it again.
import json { Json }
import ./film { Seed }
import ./town { Move, Town }

pub data Record { seed: Seed, moves: List<Move> = [] }
pub Record is Json

// A record may have been changed by hand, so it's only followed up to a move that's refused.
pub fn replay(film: film.Film, moves: [Move]) -> Town {
  claim terminates
  claim never panics

  var town = Town(film)
  for move in moves {
    town.place(move) catch _ { break }
  }

  town
}
