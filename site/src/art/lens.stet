// Where things are in the picture. The grid is flat, but it's drawn as if it were wrapped around
// the bubble, so cells are larger in the middle and crowd together at the rim.
import ../rules/hex { Cell }

// The picture is a square of this size, with the bubble's center at (0, 0) and y pointing down.
pub const picture_size = 1000.0
pub const bubble_radius = 480.0

// How far the rim is from the center on the flat grid, in cell widths.
pub const flat_radius = 10.9

// How far the grid wraps around the bubble, in radians.
const wrap = 0.85

// The distance between two columns of cells, which is the square root of 3, halved.
const column_width = 0.8660254037844386

pub data Point { x: F64 = 0.0, y: F64 = 0.0 }
pub Point is vector

pub fn Point.length(self) -> F64 { (@x * @x + @y * @y).sqrt() }

pub fn Point.angle(self) -> F64 { @y.atan2(@x) }

pub fn polar(length: F64, angle: F64) -> Point {
  Point { x: length * angle.cos(), y: length * angle.sin() }
}

// A cell's middle on the flat grid.
pub fn flat_point_of(cell: Cell) -> Point {
  Point { x: F64(cell.q) * column_width, y: F64(cell.r) + F64(cell.q) / 2.0 }
}

// Takes a point on the flat grid to the picture.
pub fn bend(flat: Point) -> Point {
  distance = flat.length()
  if distance == 0.0 { return flat }
  flat * (bubble_radius * (wrap * distance / flat_radius).sin() / wrap.sin() / distance)
}

// Takes a point on the bubble in the picture back to the flat grid.
pub fn flatten(point: Point) -> Point {
  distance = point.length()
  if distance == 0.0 { return point }
  sine = min(distance / bubble_radius * wrap.sin(), 1.0)
  point * (flat_radius * sine.asin() / wrap / distance)
}

pub fn point_of(cell: Cell) -> Point { bend(flat_point_of(cell)) }

// The corners of a cell in the picture. A `size` under 1 leaves a margin inside its edges.
pub fn corners_of(cell: Cell, size: F64 = 1.0) -> List<Point> {
  List.filled_by(6, corner => {
    bend(flat_point_of(cell) + polar(size / 2.0 / column_width, F64(corner * 60).to_radians()))
  })
}

// The cell that a point of the picture is in, if there is one.
pub fn cell_under(point: Point) -> Cell? {
  flat = flatten(point)
  cell = try hex.all_cells().min_by(other => (flat_point_of(other) - flat).length())
  if (flat_point_of(cell) - flat).length() > 0.5 / column_width { return none }
  cell
}
