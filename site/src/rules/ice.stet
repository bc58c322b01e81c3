// The ice that has grown so far. Its type keeps the rule that all of it leads back to the first
// crystal.
import ./film { Ground }
import ./hex { Cell, Direction, center }
import ./pieces { Piece, Site, Trouble }

// One copy of a placement. Turns count from 1.
pub data Plan { piece: Piece, turn: Int }

// When a copy froze. Ice spreads through the copies that were waiting for it in waves, which count
// from 0 in each turn.
pub data Freeze { turn: Int, wave: Int = 0 }

pub data Tile {
  plan: Plan,
  froze: Freeze,
  // The tile that this one grew from, and how many such steps lead back to the first crystal.
  parent: Cell = center,
  depth: Int = 0,
  // Each tile beside the first crystal starts an arm, and the rest belong to their parent's.
  arm: Direction = :north,
  is_knit: Bool = false,
}

pub type Ice { pub readonly tiles: Map<Cell, Tile> = Map() }
  claim every cell, tile in @tiles { (cell == center) == (tile.plan.piece == :crystal) }
  claim every _, tile in @tiles { 0 <= tile.depth < @tiles.size and @tiles.has(center) }
  // Every tile but the first crystal touches ice that's nearer to the first crystal than it is.
  claim every cell, tile in @tiles {
    cell == center
      or (cell.touches(tile.parent)
        and @tiles.get(tile.parent) is some(parent)
        and parent.depth < tile.depth)
  }
  // Each tile beside the first crystal starts its own spoke's arm, and the rest are of their
  // parent's.
  claim every cell, tile in @tiles {
    if cell != center and @tiles.get(tile.parent) is some(parent) {
      tile.arm == if tile.parent == center { cell.bearing() } else { parent.arm }
    }
  }

pub fn Ice.new() -> Ice { Ice {} }

pub fn Ice.covers(self, cell: Cell) -> Bool { @tiles.has(cell) }

pub fn Ice.piece_at(self, cell: Cell) -> Piece? { @tiles.get(cell)?.plan.piece }

pub fn Ice.is_paved(self, cell: Cell) -> Bool {
  @piece_at(cell) is some(piece) and piece.is_paved()
}

pub fn Ice.site_at(self, cell: Cell, ground: Ground) -> Site {
  claim result.ground == ground and result.is_center == (cell == center)
  claim result.icy_sides == @tiles.keys().count(other => cell.touches(other))
  claim result.is_by_street == any other, tile in @tiles {
    cell.touches(other) and (tile.plan.piece == :street or tile.plan.piece == :crystal)
  }

  neighbors = cell.neighbors()
  spec icy = neighbors.filter(other => @covers(other))
  spec touching = @tiles.keys().filter(other => cell.touches(other))
  prove every other: Cell { icy.has(other) == (cell.touches(other) and @covers(other)) }
  prove every other: Cell { @tiles.keys().has(other) == @covers(other) }
  prove every other: Cell {
    touching.has(other) == (cell.touches(other) and @covers(other))
  }

  proof counts_agree(icy, touching)
  Site {
    ground,
    is_center: cell == center,
    icy_sides: neighbors.count(other => @covers(other)),
    is_by_street: neighbors.any(other => @is_paved(other)),
  }
}

proof fn counts_agree(these: [Cell], those: [Cell]) {
  require these.all_distinct(cell => cell) and those.all_distinct(cell => cell)
  require every cell: Cell { these.has(cell) == those.has(cell) }
  claim these.size == those.size

  pigeonhole(these, cell => cell, those)
  pigeonhole(those, cell => cell, these)
}

pub fn Ice.trouble_for(self, piece: Piece, cell: Cell, ground: Ground) -> Trouble? {
  pieces.trouble_for(piece, @site_at(cell, ground))
}

// A copy that can take now still can once more ice has grown.
pub proof fn growth_never_hurts(before: Ice, after: Ice, piece: Piece, cell: Cell, ground: Ground) {
  require every other, tile in before.tiles { after.tiles.get(other) == tile }
  claim if before.trouble_for(piece, cell, ground) is none {
    after.trouble_for(piece, cell, ground) is none
  }

  covers_no_fewer(before, after, cell.neighbors())
}

proof fn covers_no_fewer(before: Ice, after: Ice, cells: [Cell]) {
  require every cell in cells { after.covers(cell) or not before.covers(cell) }
  claim cells.count(cell => before.covers(cell)) <= cells.count(cell => after.covers(cell))

  if cells.size > 0 { covers_no_fewer(before, after, cells[..cells.size - 1]) }
}

// Freezes a copy if it takes, and returns whether it did. This is the only way to add ice.
pub fn Ice.grow(edit self, cell: Cell, ground: Ground, plan: Plan, froze: Freeze) -> Bool {
  claim result == (not old @covers(cell) and old @trouble_for(plan.piece, cell, ground) is none)
  claim if result { @tiles.get(cell)?.plan == plan } else { identical(self, old self) }
  claim if result {
    @tiles[cell].froze == froze
      and @tiles[cell].is_knit == (cell != center and closes_a_gap(old self, cell))
  }

  claim every other: Cell {
    other == cell or @tiles.get(other) == (old @tiles).get(other)
  }

  if @covers(cell) or @trouble_for(plan.piece, cell, ground) is not none { return false }
  tile = if plan.piece == :crystal { Tile { plan, froze } } else { @sprout(cell, plan, froze) }
  @tiles[cell] = tile
  true
}

fn Ice.sprout(self, cell: Cell, plan: Plan, froze: Freeze) -> Tile {
  proved require cell.neighbors().any(other => @covers(other))
  claim result.plan == plan and result.froze == froze and cell.touches(result.parent)
  claim result.is_knit == closes_a_gap(self, cell)
  claim result.arm
    == if result.parent == center { cell.bearing() } else { @tiles[result.parent].arm }
  claim @tiles.get(result.parent) is some(parent) and result.depth == parent.depth + 1

  parent = @icy_neighbors(cell).min_by(other => @rank_as_parent(other, cell))
    else panic("a copy took with no ice beside it")
  stem = @tiles[parent]
  arm = if parent == center { cell.bearing() } else { stem.arm }
  Tile { plan, froze, parent, depth: stem.depth + 1, arm, is_knit: @would_knit(cell) }
}

pub fn Ice.icy_neighbors(self, cell: Cell) -> List<Cell> {
  cell.neighbors().filter(other => @covers(other))
}

// A tile grows from a street if it can, and then from the one that's nearest the first crystal.
// Ties are settled by where the two cells lie once they're turned to the north, so that all six
// copies choose alike.
fn Ice.rank_as_parent(self, parent: Cell, child: Cell) -> (Bool, Int, Int, Int) {
  proved require @covers(parent)

  var upright = parent
  for _ in Int(child.bearing())..Direction.all.size { upright = upright.turned() }
  (not @is_paved(parent), @tiles[parent].depth, upright.q, upright.r)
}

// A tile knits if it closes a gap between two arms. One that only fills a notch doesn't.
fn Ice.would_knit(self, cell: Cell) -> Bool {
  claim result == closes_a_gap(self, cell)

  @touches_two_arms(cell) and has_two_stretches(@icy_sides_of(cell))
}

fn Ice.touches_two_arms(self, cell: Cell) -> Bool {
  claim result == is_between_arms(self, cell)

  neighbors = @icy_neighbors(cell)
  prove every other: Cell {
    neighbors.has(other) == (cell.touches(other) and @covers(other))
  }

  arms = neighbors.map(other => @tiles[other].arm)
  arms.any(one => arms.any(other => one != other))
}

fn Ice.icy_sides_of(self, cell: Cell) -> List<Bool> {
  Direction.all.map(side => cell.toward(side) is some(other) and @covers(other))
}

fn has_two_stretches(is_icy: [Bool]) -> Bool {
  proved require is_icy.size == 6
  claim result == alternates_twice(is_icy)

  var shores = 0
  for side in 0..6 {
    if is_icy[side] and not is_icy[(side + 1) % 6] { shores += 1 }
  }

  shores > 1
}

// The ice around the cell is of more than one arm, and lies in more than one stretch.
spec fn closes_a_gap(ice: Ice, cell: Cell) -> Bool {
  opaque

  is_between_arms(ice, cell)
    and alternates_twice(
      Direction.all.map(side => cell.toward(side) is some(other) and ice.tiles.has(other))
    )
}

spec fn is_between_arms(ice: Ice, cell: Cell) -> Bool {
  any here, one in ice.tiles {
    cell.touches(here)
      and any there, other in ice.tiles { cell.touches(there) and one.arm != other.arm }
  }
}

// There's ice, a gap, ice and another gap, in that order, or the same starting at a gap.
spec fn alternates_twice(sides: [Bool]) -> Bool {
  any a in 0..3 {
    any b in 1..4 {
      any c in 2..5 {
        any d in 3..6 {
          a < b < c < d and sides[a] != sides[b] and sides[b] != sides[c] and sides[c] != sides[d]
        }
      }
    }
  }
}

// The way over the ice from a tile back to the first crystal. There always is one.
pub fn Ice.way_home(self, from: Cell) -> List<Cell> {
  require @covers(from)
  claim terminates
  claim never panics
  claim result.first() == from and result.last() == center
  claim every cell in result { @covers(cell) }
  claim every i in 1..result.size { result[i - 1].touches(result[i]) }

  var way: List<Cell> = [from], cell = from
  while cell != center {
    invariant way.first() == from and way.last() == cell and @covers(cell)
    invariant every step in way { @covers(step) }
    invariant every i in 1..way.size { way[i - 1].touches(way[i]) }
    decreases @tiles[cell].depth

    cell = @tiles[cell].parent
    way.push(cell)
  }

  way
}
