// A town, and what happens when a tile is placed in it.
import json { Json }
import ./film { Film }
import ./hex { Cell }
import ./ice { Freeze, Ice, Plan, growth_never_hurts }
import ./pieces { Piece, Site, Trouble }

pub data Move { piece: Piece, cell: Cell }
pub Move is Json

// A copy that failed on the turn that it was placed. It may have taken since.
pub data Setback { cell: Cell, plan: Plan, trouble: Trouble }

pub type Refusal = none_left | nothing_takes

pub type Town {
  pub readonly film: Film,
  pub readonly ice: Ice = Ice(),
  // The copies that have failed, and have not taken or been built over since.
  pub readonly failed: Map<Cell, Plan> = Map(),
  pub readonly moves: List<Move> = [],
  pub readonly setbacks: List<Setback> = [],
}
  // A copy is ice exactly when its own ground and its own neighbors let it be.
  claim all_can_stand(@ice, @film) and none_can_take(@failed, @ice, @film)
  claim every cell, _ in @failed { not @ice.covers(cell) }
  // Wherever there's a copy, there's one a sixth of a turn further on, even if it failed.
  claim every cell: Cell {
    (plan_in(@ice, @failed, cell) is none) == (plan_in(@ice, @failed, cell.turned()) is none)
  }
  // Each copy knows the placement that put it there.
  claim every cell: Cell {
    if plan_in(@ice, @failed, cell) is some(plan) { is_placed_by(@moves, plan, cell) }
  }
  // Every gap has a history.
  claim every cell, plan in @failed { is_recorded(@setbacks, cell, plan) }
  claim every setback in @setbacks { plan_in(@ice, @failed, setback.cell) is not none }
  claim every piece: Piece { @moves.count(move => move.piece == piece) <= piece.stock }

spec fn all_can_stand(ice: Ice, film: Film) -> Bool {
  every cell, tile in ice.tiles {
    ice.trouble_for(tile.plan.piece, cell, film.ground_at(cell)) is none
  }
}

spec fn none_can_take(failed: Map<Cell, Plan>, ice: Ice, film: Film) -> Bool {
  every cell, plan in failed {
    ice.trouble_for(plan.piece, cell, film.ground_at(cell)) is not none
  }
}

pub spec fn is_placed_by(moves: [Move], plan: Plan, cell: Cell) -> Bool {
  1 <= plan.turn <= moves.size
    and moves[plan.turn - 1].piece == plan.piece
    and moves[plan.turn - 1].cell.copies().has(cell)
}

spec fn is_recorded(setbacks: [Setback], cell: Cell, plan: Plan) -> Bool {
  any setback in setbacks { setback.cell == cell and setback.plan == plan }
}

fn plan_in(ice: Ice, failed: Map<Cell, Plan>, cell: Cell) -> Plan? {
  if ice.tiles.get(cell) is some(tile) { tile.plan } else { failed.get(cell) }
}

pub fn Town.new(take film: Film) -> Town { Town { film } }

// The copy that's in a cell, whether it took or failed.
pub fn Town.plan_at(self, cell: Cell) -> Plan? { plan_in(@ice, @failed, cell) }

pub fn Town.left_of(self, piece: Piece) -> Int {
  piece.stock - @moves.count(move => move.piece == piece)
}

pub fn Town.trouble_for(self, piece: Piece, cell: Cell) -> Trouble? {
  @ice.trouble_for(piece, cell, @film.ground_at(cell))
}

pub fn Town.would_take(self, piece: Piece, cell: Cell) -> Bool {
  not @ice.covers(cell) and @trouble_for(piece, cell) is none
}

// README.md's rule, read straight from the film's marks and the tiles. The other claims here go by
// `trouble_for` and `would_take`, so they would still hold if those were given the wrong site.
spec fn is_allowed(town: Town, piece: Piece, cell: Cell) -> Bool {
  pieces.may_take(piece, Site {
    ground: town.film.marks.get(cell) else :clear,
    is_center: cell.q == 0 and cell.r == 0,
    icy_sides: town.ice.tiles.keys().count(other => cell.touches(other)),
    is_by_street: any other, tile in town.ice.tiles {
      cell.touches(other) and (tile.plan.piece == :street or tile.plan.piece == :crystal)
    },
  })
}

pub proof fn each_copy_follows_the_rule(town: Town, piece: Piece, cell: Cell) {
  claim if town.ice.tiles.get(cell)?.plan.piece == piece { is_allowed(town, piece, cell) }
  claim if town.failed.get(cell)?.piece == piece { not is_allowed(town, piece, cell) }
  claim town.would_take(piece, cell)
    == (not town.ice.tiles.has(cell) and is_allowed(town, piece, cell))
}

pub fn Town.refusal_of(self, move: Move) -> Refusal? {
  if @left_of(move.piece) <= 0 { return :none_left }
  if not move.cell.copies().any(cell => @would_take(move.piece, cell)) { return :nothing_takes }
  none
}

pub fn Town.place(edit self, move: Move) {
  spec copies = move.cell.copies()
  claim terminates
  claim never panics
  claim succeeds
    == (old @left_of(move.piece) > 0 and any cell in copies { old @would_take(move.piece, cell) })
  claim if fails { identical(self, old self) } else { @moves == old @moves + [move] }
  claim identical(@film, old @film)

  // Each of the symmetric cells that's free gets a copy, and no other cell does.
  claim if succeeds {
    every cell: Cell {
      if copies.has(cell) and not old @ice.covers(cell) {
        @plan_at(cell) == Plan { piece: move.piece, turn: @moves.size }
      } else {
        @plan_at(cell) == old @plan_at(cell)
      }
    }
  }

  // A placement never harms ice that has already grown.
  claim every cell, tile in old @ice.tiles { @ice.tiles.get(cell) == tile }

  // History is never rewritten. What's added to it is this turn's failed copies, with true reasons.
  claim @setbacks[..old @setbacks.size] == old @setbacks
  claim every setback in @setbacks[old @setbacks.size..] {
    setback.plan == Plan { piece: move.piece, turn: @moves.size }
      and @failed.get(setback.cell) == setback.plan
      and @trouble_for(move.piece, setback.cell) == setback.trouble
  }

  if @refusal_of(move) is some(refusal) { fail refusal }
  plan = Plan { piece: move.piece, turn: @moves.size + 1 }
  free_cells = move.cell.copies().filter(cell => not @ice.covers(cell))
  prove every cell: Cell {
    free_cells.has(cell) == (copies.has(cell) and not @ice.covers(cell))
  }

  prove every cell: Cell { copies.has(cell) == copies.has(cell.turned()) }
  lay_out(edit @failed, free_cells, plan)
  settle(edit @ice, edit @failed, @film, plan.turn)
  @moves.push(move)
  prove every cell, other in @failed {
    if free_cells.has(cell) { other == plan } else { (old @failed).get(cell) == other }
  }

  note_setbacks(edit @setbacks, free_cells, plan, @ice, @film)
}

fn lay_out(edit waiting: Map<Cell, Plan>, cells: [Cell], plan: Plan) {
  claim every cell: Cell {
    waiting.get(cell) == if cells.has(cell) { some(plan) } else { (old waiting).get(cell) }
  }

  for cell in cells { waiting[cell] = plan }
}

// Ice has only been added, and each copy is still where it was, frozen or not.
spec fn only_froze(
  before: Ice,
  waited: Map<Cell, Plan>,
  ice: Ice,
  waiting: Map<Cell, Plan>,
) -> Bool {
  (every cell, tile in before.tiles { ice.tiles.get(cell) == tile })
    and (every cell: Cell { plan_in(ice, waiting, cell) == plan_in(before, waited, cell) })
    and (every cell, plan in waiting { not ice.covers(cell) and waited.get(cell) == plan })
}

// Freezes every waiting copy that can take, and then those that can take because of them.
// The order of `waiting` is README.md's queue. It can decide a knit, so old links rest on it, down
// to how `swap_remove` moves the last copy into the gap.
fn settle(edit ice: Ice, edit waiting: Map<Cell, Plan>, film: Film, turn: Int) {
  proved require all_can_stand(ice, film) and every cell, _ in waiting { not ice.covers(cell) }
  claim all_can_stand(ice, film) and none_can_take(waiting, ice, film)
  claim only_froze(old ice, old waiting, ice, waiting)

  var wave = 0
  loop {
    invariant all_can_stand(ice, film) and only_froze(old ice, old waiting, ice, waiting)
    invariant wave + waiting.size <= (old waiting).size
    decreases waiting.size

    ready = waiting
      .filter((cell, plan) => {
        ice.trouble_for(plan.piece, cell, film.ground_at(cell)) is none
      })
      .keys()

    if ready.is_empty() { return }
    spec waited = waiting
    spec at_start = ice
    for done, cell in ready {
      invariant all_can_stand(ice, film) and only_froze(old ice, old waiting, ice, waiting)
      invariant if done == 0 {
        identical(ice, at_start) and identical(waiting, waited)
      } else {
        waiting.size < waited.size
      }

      plan = waiting.get(cell) else continue
      spec before = ice
      if ice.grow(cell, film.ground_at(cell), plan, Freeze { turn, wave }) {
        _ = waiting.swap_remove(cell)
      }

      prove every other, tile in ice.tiles {
        ice.trouble_for(tile.plan.piece, other, film.ground_at(other)) is none
      } by {
        growth_never_hurts(before, ice, tile.plan.piece, other, film.ground_at(other))
      }
    }

    wave += 1
  }
}

fn note_setbacks(edit setbacks: List<Setback>, cells: [Cell], plan: Plan, ice: Ice, film: Film) {
  claim every cell in cells {
    ice.trouble_for(plan.piece, cell, film.ground_at(cell)) is none
      or is_recorded(setbacks, cell, plan)
  }

  claim every cell: Cell {
    every other: Plan {
      if is_recorded(old setbacks, cell, other) { is_recorded(setbacks, cell, other) }
    }
  }

  claim setbacks[..(old setbacks).size] == old setbacks
  claim every setback in setbacks[(old setbacks).size..] {
    cells.has(setback.cell)
      and setback.plan == plan
      and ice.trouble_for(plan.piece, setback.cell, film.ground_at(setback.cell)) == setback.trouble
  }

  setbacks.append(cells.filter_map(cell => {
    trouble = try ice.trouble_for(plan.piece, cell, film.ground_at(cell))
    Setback { cell, plan, trouble }
  }))
}

// Whether any tile that's left can go anywhere.
pub fn Town.can_grow(self) -> Bool {
  claim terminates
  claim never panics
  claim result == any piece: Piece {
    @left_of(piece) > 0 and any cell: Cell { @would_take(piece, cell) }
  }

  cells = hex.all_cells()
  Piece.all.any(piece => @left_of(piece) > 0 and cells.any(cell => @would_take(piece, cell)))
}
