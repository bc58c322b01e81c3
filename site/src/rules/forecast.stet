// What would become of each copy of a placement. This is what the player sees before choosing.
import ./census
import ./film { Ground }
import ./hex { Cell }
import ./pieces { Piece, Trouble }
import ./town { Move, Town }
import ./wishes { Outcome }

pub type Fate = already_ice(Piece) | takes | fails_by(Trouble)

pub data Landing { cell: Cell, ground: Ground, fate: Fate, sprites: Int }

pub data Forecast {
  move: Move,
  // The town as it would be, which is the town as it is if the move would be refused.
  after: Town,
  // These go clockwise from the north.
  landings: List<Landing>,
  // Earlier copies that have been waiting, and would freeze now.
  woken: List<Cell>,
  gain: Int,
  // The wishes that it would settle, by its own copies or by those that it wakes.
  outcomes: List<Outcome>,
}

pub fn of(town: Town, move: Move) -> Forecast {
  claim terminates
  claim never panics
  claim identical(result.after, once_placed(town, move))
  claim wishes.tells_what_changed(result.outcomes, town, result.after)

  // The page only asks about a tile that the player has.
  claim if town.left_of(move.piece) > 0 {
    every landing in result.landings {
      (landing.fate == :takes)
        == (not town.ice.covers(landing.cell) and result.after.ice.covers(landing.cell))
    }
  }

  claim is_permutation(result.landings.map(landing => landing.cell), move.cell.copies())
  claim result.after.moves
    == if town.refusal_of(move) is none { town.moves + [move] } else { town.moves }

  var after = copy town
  _ = after.place(move) catch _ {}

  // Each free copy is now ice just if its site lets it be, even if the move was refused.
  prove every cell in move.cell.copies() {
    if town.left_of(move.piece) > 0 and not town.ice.covers(cell) {
      after.ice.covers(cell) == (after.trouble_for(move.piece, cell) is none)
    }
  }

  copies = move.cell.copies().sorted_by(cell => Int(cell.bearing()))
  landings = copies.map(cell => landing(town, after, move.piece, cell))
  prove landings.map(landing => landing.cell) == copies
  Forecast {
    move,
    landings,
    woken: town.failed.keys().filter(cell => after.ice.covers(cell) and not copies.has(cell)),
    gain: census.sprites_in(after) - census.sprites_in(town),
    outcomes: wishes.settled_between(town, after),
    after,
  }
}

// No placement takes away a star, or gives back a wish that's lost.
pub proof fn a_settled_wish_stays_so(wish: wishes.Wish, town: Town, move: Move) {
  claim if wish.state_in(town) != :open {
    wish.state_in(once_placed(town, move)) == wish.state_in(town)
  }
}

// What a real placement leaves. Only the claims above use this.
fn once_placed(take town: Town, move: Move) -> Town {
  var placed = town
  _ = placed.place(move) catch _ {}
  placed
}

fn landing(before: Town, after: Town, piece: Piece, cell: Cell) -> Landing {
  claim result.cell == cell
  claim (result.fate == :takes)
    == (not before.ice.covers(cell) and after.trouble_for(piece, cell) is none)

  fate: Fate = if before.ice.piece_at(cell) is some(standing) {
    :already_ice(standing)
  } else if after.trouble_for(piece, cell) is some(trouble) {
    :fails_by(trouble)
  } else {
    :takes
  }

  Landing {
    cell,
    ground: before.film.ground_at(cell),
    fate,
    sprites: census.sprites_at(after, cell),
  }
}

pub fn Forecast.taking(self) -> Int { @landings.count(landing => landing.fate == :takes) }

// How a copy is shown, in the list and on the bubble. One that thrives takes on ground that helps
// it.
pub type Tone = built | takes | thrives | waits | spoiled

pub fn Forecast.tone_of(self, landing: Landing) -> Tone {
  match landing.fate {
    :already_ice(_) => :built
    :takes => if pieces.helps(landing.ground, @move.piece) { :thrives } else { :takes }
    :fails_by(:spoiled) => :spoiled
    :fails_by(_) => :waits
  }
}
