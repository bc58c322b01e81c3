// Taking back an earlier placement. The player is shown a Lift before choosing, and gets its town.
import ./census
import ./hex { Cell }
import ./ice { Plan }
import ./pieces { Piece }
import ./record
import ./town { Move, Town, is_placed_by }
import ./wishes { Wish }

// `needed_by` has the first later placement that would have been refused without this one.
pub type Refusal = no_ice | first_crystal | needed_by(Plan)

pub data Lift {
  // The placement that's taken back.
  plan: Plan,
  // The town as if that placement had never been made.
  after: Town,
  // Its copies, frozen or failed.
  going: List<Cell>,
  // The ice of other placements that wouldn't have frozen without it.
  thawing: List<Cell>,
  // The cells where another placement's copy would be ice, and isn't now.
  freezing: List<Cell>,
  gain: Int,
  star_gain: Int,
  // The wishes whose state would change.
  wishes: List<Wish>,
}

pub type Prospect = allowed(Lift) | refused(Refusal)

// What would come of lifting the ice in a cell.
pub fn at(town: Town, cell: Cell) -> Prospect {
  claim terminates
  claim never panics
  claim (result == :refused(:no_ice)) == not town.ice.tiles.has(cell)
  claim (result == :refused(:first_crystal)) == (town.ice.tiles.has(cell) and cell == hex.center)

  // Any other lift is only refused if a later placement would have been.
  claim if result is :refused(:needed_by(later)) {
    town.ice.tiles.get(cell) is some(tile) and is_needed(town, tile.plan.turn, later)
  }

  // It takes back the placement that put the ice there, and keeps the others in their order.
  claim if result is :allowed(it) {
    town.ice.tiles.get(cell)?.plan == it.plan
      and is_placed_by(town.moves, it.plan, cell)
      and it.after.moves == without(town.moves, it.plan.turn)
  }

  // It gives back exactly one tile, and costs no other.
  claim if result is :allowed(it) {
    every piece: Piece {
      it.after.left_of(piece) == town.left_of(piece) + Int(piece == it.plan.piece)
    }
  }

  // Its town is the one that those moves build, as they do after a reload or from a link.
  claim if result is :allowed(it) {
    identical(it.after, record.replay(town.film, it.after.moves)) and is_foretold(it, town)
  }

  plan = town.ice.tiles.get(cell)?.plan else return :refused(:no_ice)
  if plan.piece == :crystal { return :refused(:first_crystal) }
  var kept = copy town.moves
  _ = kept.remove(plan.turn - 1)
  after = record.replay(town.film, kept)
  if kept.get(after.moves.size) is some(stranded) {
    return :refused(:needed_by(Plan { piece: stranded.piece, turn: after.moves.size + 2 }))
  }

  :allowed(describe(town, plan, after))
}

pub spec fn without(moves: [Move], turn: Int) -> [Move] { moves[..turn - 1] + moves[turn..] }

// With this turn left out, the rules accept every move before `later`, and refuse that one.
spec fn is_needed(town: Town, turn: Int, later: Plan) -> Bool {
  built = record.replay(town.film, without(town.moves, turn))
  built.moves.size == later.turn - 2
    and without(town.moves, turn).get(built.moves.size) is some(move)
    and move.piece == later.piece
    and built.refusal_of(move) is not none
}

// The figures, the wishes and the marked cells are just those in which the two towns differ.
spec fn is_foretold(it: Lift, before: Town) -> Bool {
  census.sprites_in(it.after) == census.sprites_in(before) + it.gain
    and wishes.stars_in(it.after) == wishes.stars_in(before) + it.star_gain
    and (every wish: Wish {
      it.wishes.has(wish)
        == (wishes.on(before.film).has(wish) and wish.state_in(before) != wish.state_in(it.after))
    })
    and (every cell: Cell { it.going.has(cell) == (before.plan_at(cell) == it.plan) })
    and (every cell: Cell {
      it.thawing.has(cell)
        == (before.ice.covers(cell)
          and before.plan_at(cell) != it.plan
          and not stays(before, it.after, it.plan.turn, cell))
    })
    and every cell: Cell {
      it.freezing.has(cell)
        == (it.after.ice.covers(cell) and not stays(before, it.after, it.plan.turn, cell))
    }
}

// The cell's ice is of another placement, which has its old turn or, if it came later, one lower.
spec fn stays(before: Town, after: Town, lifted: Int, cell: Cell) -> Bool {
  opaque

  before.ice.tiles.get(cell)?.plan.turn is some(turn)
    and turn != lifted
    and after.ice.tiles.get(cell)?.plan.turn == if turn > lifted { turn - 1 } else { turn }
}

fn describe(town: Town, plan: Plan, take after: Town) -> Lift {
  claim result.plan == plan and identical(result.after, after) and is_foretold(result, town)

  thawing = town.ice.tiles.keys().filter(cell => {
    town.plan_at(cell) != plan and not is_same_ice(town, after, plan, cell)
  })

  freezing = after.ice.tiles.keys().filter(cell => not is_same_ice(town, after, plan, cell))
  prove every cell: Cell { town.ice.tiles.keys().has(cell) == town.ice.covers(cell) }
  prove every cell: Cell { after.ice.tiles.keys().has(cell) == after.ice.covers(cell) }
  prove every cell: Cell {
    thawing.has(cell)
      == (town.ice.covers(cell)
        and town.plan_at(cell) != plan
        and not is_same_ice(town, after, plan, cell))
  }

  prove every cell: Cell {
    freezing.has(cell) == (after.ice.covers(cell) and not is_same_ice(town, after, plan, cell))
  }

  Lift {
    plan,
    going: cells_of(town, plan),
    thawing,
    freezing,
    gain: census.sprites_in(after) - census.sprites_in(town),
    star_gain: wishes.stars_in(after) - wishes.stars_in(town),
    wishes: wishes.on(town.film).filter(wish => wish.state_in(town) != wish.state_in(after)),
    after,
  }
}

// Where a placement's copies are, apart from any that have been built over.
pub fn cells_of(town: Town, plan: Plan) -> List<Cell> {
  (town.ice.tiles.keys() + town.failed.keys()).filter(cell => town.plan_at(cell) == plan)
}

// Whether one placement's copy is ice in the cell both before and after the lift.
fn is_same_ice(before: Town, after: Town, lifted: Plan, cell: Cell) -> Bool {
  claim result == stays(before, after, lifted.turn, cell)

  (some(was), some(now)) = (before.ice.tiles.get(cell), after.ice.tiles.get(cell)) else return false
  was.plan.turn == now.plan.turn + Int(now.plan.turn >= lifted.turn)
}
