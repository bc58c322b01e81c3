import ./hex { Cell, center }
import ./pieces { Piece }

fn grow(edit ice: Ice, piece: Piece, q: hex.Coordinate, r: hex.Coordinate) -> Bool {
  ice.grow(Cell { q, r }, :clear, Plan { piece, turn: 1 }, Freeze { turn: 1 })
}

fn with_streets(cells: [(hex.Coordinate, hex.Coordinate)]) -> Ice {
  var ice = Ice()
  expect grow(edit ice, :crystal, 0, 0)
  for (q, r) in cells { expect grow(edit ice, :street, q, r) }
  ice
}

test "nothing grows before the first crystal, apart from the ice, or on top of it" {
  var ice = Ice()
  expect not grow(edit ice, :street, 0, 0)
  expect grow(edit ice, :crystal, 0, 0)
  expect not grow(edit ice, :street, 0, -2)
  expect not grow(edit ice, :street, 0, 0)
  expect ice.tiles.keys() == [center]
}

test "the way home follows the streets round a bend" {
  ice = with_streets([(0, -1), (0, -2), (1, -3), (2, -3)])
  way = ice.way_home(Cell { q: 2, r: -3 }).map(cell => (cell.q, cell.r))
  expect way == [(2, -3), (1, -3), (0, -2), (0, -1), (0, 0)]
}

fn knits(ice: Ice) -> List<Cell> { ice.tiles.keys().filter(cell => ice.tiles[cell].is_knit) }

test "a tile that closes the gap between two arms knits them" {
  var ice = with_streets([(0, -1), (0, -2), (0, -3), (1, -1), (2, -2), (3, -3), (1, -3)])
  expect knits(ice).is_empty()
  expect grow(edit ice, :street, 2, -3)
  expect knits(ice) == [Cell { q: 2, r: -3 }]
}

test "filling the notch between two arms doesn't knit them" {
  expect knits(with_streets([(0, -1), (0, -2), (1, -1), (2, -2), (1, -2), (1, -3)])).is_empty()
}

test "an arm that loops back on itself doesn't knit" {
  ice = with_streets([(0, -1), (0, -2), (0, -3), (1, -4), (2, -4), (2, -3), (1, -2)])
  expect knits(ice).is_empty()
}
