// The grid of six-sided cells on the bubble's face, and its symmetry.
import json { Json }

// A cell is on the bubble if its middle is no more than this many cell widths from the center.
pub const reach = 10

// No cell within reach has a larger coordinate than this.
pub const max_coordinate = 11

pub type Coordinate = Int where -max_coordinate <= it <= max_coordinate

// These are axial coordinates: r counts cells to the south, and q counts cells to the southeast.
pub data Cell { q: Coordinate, r: Coordinate } where q * q + q * r + r * r <= reach * reach
pub Cell is Json

pub const center = Cell { q: 0, r: 0 }

// The directions go clockwise.
pub table Direction | label: Str  | q: Int | r: Int {
  north             | "north"     | 0      | -1
  northeast         | "northeast" | 1      | -1
  southeast         | "southeast" | 1      | 0
  south             | "south"     | 0      | 1
  southwest         | "southwest" | -1     | 1
  northwest         | "northwest" | -1     | 0
}

// Returns none for a place that's off the bubble.
pub fn cell_at(q: Int, r: Int) -> Cell? {
  (column, row) = (try Coordinate.of(q), try Coordinate.of(r))
  if column * column + column * row + row * row > reach * reach { return none }
  Cell { q: column, r: row }
}

pub fn all_cells() -> List<Cell> {
  claim every cell: Cell { result.has(cell) }

  var cells = List<Cell>()
  for q in -max_coordinate..=max_coordinate {
    for r in -max_coordinate..=max_coordinate {
      if cell_at(q, r) is some(cell) { cells.push(cell) }
    }
  }

  cells
}

pub fn Cell.steps_to(self, other: Cell) -> Int {
  (across, down) = (@q - other.q, @r - other.r)
  max(across.abs(), max(down.abs(), (across + down).abs()))
}

// How many steps the cell is from the center.
pub fn Cell.ring(self) -> Int { @steps_to(center) }

pub fn Cell.touches(self, other: Cell) -> Bool {
  // Two cells touch if their middles are one cell width apart.
  claim result == (squared_length(@q - other.q, @r - other.r) == 1)

  @steps_to(other) == 1
}

spec fn squared_length(q: Int, r: Int) -> Int { q * q + q * r + r * r }

pub fn Cell.toward(self, direction: Direction) -> Cell? {
  cell_at(@q + direction.q, @r + direction.r)
}

pub fn Cell.neighbors(self) -> List<Cell> {
  claim every other: Cell { result.has(other) == @touches(other) }
  claim result.all_distinct(other => other) and result.size <= 6

  Direction.all.filter_map(direction => @toward(direction))
}

// The cell that's a sixth of a turn clockwise around the center.
pub fn Cell.turned(self) -> Cell {
  claim every direction: Direction {
    along(result, clockwise_from(direction)) == along(self, direction)
  }

  Cell { q: -@r, r: @q + @r }
}

// The cells that a placement here is copied to, going clockwise from this one.
pub fn Cell.copies(self) -> List<Cell> {
  claim result.size == if self == center { 1 } else { 6 }
  claim result[0] == self
  claim every i in 1..result.size { result[i] == result[i - 1].turned() }
  claim every cell in result { result.has(cell.turned()) }
  claim every later in 0..result.size {
    every earlier in 0..later { result[earlier] != result[later] }
  }

  if self == center { return [center] }
  second = @turned()
  third = second.turned()
  [self, second, third, @opposite(), second.opposite(), third.opposite()]
}

fn Cell.opposite(self) -> Cell { Cell { q: -@q, r: -@r } }

// The spoke that the cell is nearest to. One that's halfway between two belongs to the clockwise
// one, so the six copies of a cell always have six different bearings.
pub fn Cell.bearing(self) -> Direction {
  claim every other: Direction { along(self, result) >= along(self, other) }
  claim self == center or along(self, result) > along(self, clockwise_from(result))

  var cell = self
  for direction in reverse Direction.all {
    cell = cell.turned()
    if cell.is_northern() { return direction }
  }

  :north
}

// How far out a cell lies in a direction, in half cell widths.
spec fn along(cell: Cell, direction: Direction) -> Int {
  (2 * cell.q + cell.r) * direction.q + (cell.q + 2 * cell.r) * direction.r
}

spec fn clockwise_from(direction: Direction) -> Direction {
  Direction.all[(Int(direction) + 1) % 6]
}

spec fn is_halfway(cell: Cell) -> Bool {
  any other: Direction {
    other != cell.bearing() and along(cell, other) == along(cell, cell.bearing())
  }
}

fn Cell.is_northern(self) -> Bool { @r <= @q and 2 * @q + @r < 0 }

// How many steps around its ring the cell is from its spoke, counting clockwise.
pub fn Cell.steps_aside(self) -> Int {
  match @bearing() {
    :north => @q
    :northeast => @q + @r
    :southeast => @r
    :south => -@q
    :southwest => -@q - @r
    :northwest => -@r
  }
}

pub proof fn no_two_cells_share_an_address(a: Cell, b: Cell) {
  claim if a.bearing() == b.bearing() and a.ring() == b.ring() {
    (a.steps_aside() == b.steps_aside()) == (a == b)
  }
}

// The cell's reflection across the spoke that it's nearest to.
pub fn Cell.mirrored(self) -> Cell {
  // The point midway between the two is on the spoke, and as far along it as the cell is.
  spec spoke = @bearing()
  claim @q + result.q == along(self, spoke) * spoke.q
    and @r + result.r == along(self, spoke) * spoke.r

  match @bearing() {
    :north | :south => Cell { q: -@q, r: @q + @r }
    :northeast | :southwest => Cell { q: -@r, r: -@q }
    :southeast | :northwest => Cell { q: @q + @r, r: -@r }
  }
}

// Two cells are each other's mirror, unless they're halfway between two spokes. There each one's
// mirror is its next copy clockwise.
pub proof fn reflection_is_mutual_unless_halfway(cell: Cell) {
  claim if is_halfway(cell) {
    cell.mirrored() == cell.turned()
  } else {
    cell.mirrored().mirrored() == cell
  }
}

// No arm is favored: the copies of a cell have mirrors that are copies of each other.
pub proof fn reflection_turns_with_the_snowflake(cell: Cell) {
  claim cell.turned().mirrored() == cell.mirrored().turned()
}

// A turn moves the whole snowflake as one piece, and six turns bring it back.
pub proof fn turning_keeps_the_shape(a: Cell, b: Cell) {
  claim a.turned().steps_to(b.turned()) == a.steps_to(b)
  claim a.turned().turned().turned().turned().turned().turned() == a
}
