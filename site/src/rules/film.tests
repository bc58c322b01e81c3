import ./hex

test "a seed always gives the same film, and the next seed gives another" {
  expect blow(7) == blow(7)
  expect blow(7) != blow(8)
}

test "every film has each kind of ground, but is mostly clear" (seed: Seed) {
  grounds = blow(seed).marks.values()
  for ground in [Ground.thin, :dust, :rose, :gold] {
    expect grounds.count(other => other == ground) >= 8
  }

  expect grounds.size < hex.all_cells().size / 3
}

test "the center and the cells around it are clear" (seed: Seed) {
  film = blow(seed)
  for cell in hex.center.neighbors() + [hex.center] { expect film.ground_at(cell) == :clear }
}
