import ../rules/hex

test "the middle and the inner corners of each cell lead back to it, and are on the bubble" {
  for cell in hex.all_cells() {
    for point in corners_of(cell, size: 0.95) + [point_of(cell)] {
      expect cell_under(point) == cell and point.length() < bubble_radius
    }
  }
}

test "north is up, and east is to the right" {
  north = point_of(Cell { q: 0, r: -1 })
  expect north.x == 0.0 and north.y.is_near(-49.8, 0.1)
  expect point_of(Cell { q: 2, r: -1 }).x > 0.0
}

expect cell_under(Point { x: 490.0, y: 490.0 }) is none
expect cell_under(Point { x: 0.0, y: -490.0 }) is none
