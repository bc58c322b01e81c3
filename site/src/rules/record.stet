// All that has to be kept of a town. The rest is worked out by building it again.
import json { Json }
import ./film { Seed }
import ./town { Move, Town }

// A town as it's saved. It may have been changed by hand, so the rules may refuse one of its moves.
pub data Record { seed: Seed, moves: List<Move> = [] }
pub Record is Json

// A town as it's built, from a record's moves before the first that's refused. A town's name, link
// and score go by this, and only `Record.replay` makes one.
pub type Built { pub readonly seed: Seed, pub readonly moves: List<Move> }

// What a record comes to: the moves that were accepted, and the town that they grew.
pub type Replay { pub readonly built: Built, pub readonly town: Town }

pub fn Record.replay(self) -> Replay {
  claim terminates
  claim never panics
  claim identical(result.town, replay(film.blow(@seed), @moves))
  claim result.built.seed == @seed and result.built.moves == result.town.moves

  town = replay(film.blow(@seed), @moves)
  Replay { built: Built { seed: @seed, moves: town.moves }, town }
}

pub fn Built.record(self) -> Record { Record { seed: @seed, moves: @moves } }

// This is `other.replay().built == @built`, but quick enough to ask of a whole album.
pub fn Replay.is_of(self, other: Record) -> Bool {
  if other.seed != @built.seed or not other.moves.starts_with(@built.moves) { return false }
  next = other.moves.get(@built.moves.size) else return true
  @town.refusal_of(next) is not none
}

// Follows the moves up to one that's refused.
pub fn replay(film: film.Film, moves: [Move]) -> Town {
  claim terminates
  claim never panics
  claim identical(result.film, film) and result.moves == moves[..result.moves.size]
  claim if moves.get(result.moves.size) is some(next) { result.refusal_of(next) is not none }

  var town = Town(film)
  for done, move in moves {
    invariant identical(town.film, film) and town.moves == moves[..done]

    town.place(move) catch _ { break }
  }

  town
}
