import ./helpers { at, build, build_spokes, town_on }
import ./towns { sleethollow, town_of }

fn cells_on(film: Film) -> List<Cell> { on(film).map(wish => wish.cell) }

test "on real bubbles, each wish is on the nearest ground that suits it and is free" {
  expect on(film.blow(7)).map(wish => wish.kind) == [:bridge, :garden, :spire]
  expect cells_on(film.blow(7)) == [at(0, -6), at(7, -7), at(0, 8)]
  expect cells_on(film.blow(14)) == [at(6, -6), at(3, -7), at(1, -8)]

  // This has no thin film 6 steps out.
  expect cells_on(film.blow(5)) == [at(-5, 4), at(-6, -1), at(3, 5)]

  // The gold at (7, -1) is a copy of the garden's cell.
  expect cells_on(film.blow(8)) == [at(-4, -2), at(6, -7), at(0, 9)]
}

fn bridge_among(cells: [Cell]) -> List<Cell> {
  cells_on(Film { marks: Map.of(cells, cell => (cell, Ground.thin)) })
}

test "a tie goes to the fewer steps, and then clockwise from due north" {
  expect bridge_among([at(0, -7), at(-5, 0)]) == [at(-5, 0)]
  expect bridge_among([at(1, -6), at(0, -6), at(-1, -5)]) == [at(0, -6)]

  // The cell just west of north is the last of its ring.
  expect bridge_among([at(-1, -5), at(-6, 0)]) == [at(-6, 0)]
}

test "a wish with no cell is left out, even if its only ground is a copy of another's" {
  expect on(Film {}) == []
  expect on(town_on([(at(0, -3), :thin), (at(0, 3), :rose), (at(2, 0), :gold)]).film)
    == [Wish { kind: :bridge, cell: at(0, -3) }, Wish { kind: :spire, cell: at(2, 0) }]
}

test "a spoiled or waiting copy leaves a wish open, and its other five copies count for nothing" {
  var town = town_on([(at(0, -2), :thin)])
  bridge = on(town.film)[0]
  build_spokes(edit town, 1)
  build(edit town, :spire, 0, -2)
  expect bridge.state_in(town) == :open
  build(edit town, :street, 1, -2)
  build(edit town, :street, 0, -2)
  expect bridge.state_in(town) == :granted and stars_in(town) == 1

  var waiting = town_on([(at(0, -2), :thin)])
  build_spokes(edit waiting, 2)
  expect bridge.state_in(waiting) == :open and stars_in(waiting) == 0
}

fn fates_in(code: Str) -> List<(State, Int?)> {
  town = town_of(code)
  on(town.film).map(wish => (wish.state_in(town), wish.turn_settled_in(town)))
}

test "an old town's wishes were settled on the turns when their cells froze" {
  expect fates_in(sleethollow) == [(:granted, 12), (:lost, 8), (:lost, 9)]
}
