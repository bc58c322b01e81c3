expect all_cells().size == 367
expect cell_at(0, -10) is not none and cell_at(0, -11) is none
expect cell_at(Int.max_value(), 0) is none

expect center.copies() == [center]
expect center.neighbors().size == 6 and Cell { q: 0, r: -10 }.neighbors().size == 3

test "the copies of a cell go clockwise around the center" {
  copies = Cell { q: 1, r: -3 }.copies().map(cell => (cell.q, cell.r))
  expect copies == [(1, -3), (3, -2), (2, 1), (-1, 3), (-3, 2), (-2, -1)]
}

test "each spoke has its own bearing" {
  expect Cell { q: 0, r: -4 }.copies().map(cell => cell.bearing()) == Direction.all
}

test "the six copies of any cell have six different bearings" {
  for cell in all_cells().filter(cell => cell != center) {
    expect Set.of(cell.copies().map(other => other.bearing())).size == 6
  }
}

test "a cell is reflected across its nearest spoke, whichever way it's turned" {
  expect Cell { q: 1, r: -4 }.mirrored() == Cell { q: -1, r: -3 }
  expect Cell { q: 0, r: -4 }.mirrored() == Cell { q: 0, r: -4 }
  for cell in all_cells() { expect cell.turned().mirrored() == cell.mirrored().turned() }
}
