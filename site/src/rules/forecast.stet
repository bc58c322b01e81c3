// What would become of each copy of a placement. This is what the player sees before choosing.
import ./census
import ./film { Ground }
import ./hex { Cell }
import ./pieces { Piece, Trouble }
import ./town { Move, Town }

pub type Fate = already_ice(Piece) | takes | fails_by(Trouble)

pub data Landing { cell: Cell, ground: Ground, fate: Fate, sprites: Int }

pub data Forecast {
  move: Move,
  // The town as it would be, which is the town as it is if the move would be refused.
  after: Town,
  // These go clockwise from the north.
  landings: List<Landing>,
  // Earlier copies that have been waiting, and would freeze now.
  woken: List<Cell>,
  gain: Int,
}

pub fn of(town: Town, move: Move) -> Forecast {
  claim terminates
  claim never panics

  var after = copy town
  _ = after.place(move) catch _ {}
  copies = move.cell.copies().sorted_by(cell => Int(cell.bearing()))
  Forecast {
    move,
    landings: copies.map(cell => landing(town, after, move.piece, cell)),
    woken: town.failed.keys().filter(cell => after.ice.covers(cell) and not copies.has(cell)),
    gain: census.sprites_in(after) - census.sprites_in(town),
    after,
  }
}

fn landing(before: Town, after: Town, piece: Piece, cell: Cell) -> Landing {
  fate: Fate = if before.ice.piece_at(cell) is some(standing) {
    :already_ice(standing)
  } else if after.trouble_for(piece, cell) is some(trouble) {
    :fails_by(trouble)
  } else {
    :takes
  }

  Landing {
    cell,
    ground: before.film.ground_at(cell),
    fate,
    sprites: census.sprites_at(after, cell),
  }
}

pub fn Forecast.taking(self) -> Int { @landings.count(landing => landing.fate == :takes) }
