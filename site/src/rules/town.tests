import ./film { Seed }
import ./helpers { at, build, build_spokes, choose_move, town_on }
import ./hex { center }

test "the first crystal is one copy, and a street is six" {
  var town = town_on()
  expect town.ice.tiles.keys() == [center]
  build(edit town, :street, 0, -1)
  expect town.ice.tiles.size == 7 and town.left_of(:street) == 14
}

test "a placement in which no copy would take is refused, and costs nothing" {
  var town = town_on()
  expect build(edit town, :street, 0, -2) fails Refusal.nothing_takes
  expect build(edit town, :street, 0, 0) fails Refusal.nothing_takes
  expect build(edit town, :crystal, 0, 0) fails Refusal.none_left
  expect town == town_on()
}

test "ground spoils one copy and leaves the other five" {
  var town = town_on([(at(0, 2), :rose)])
  build_spokes(edit town, 1)
  build(edit town, :spire, 0, -2)
  expect town.ice.tiles.size == 12 and town.failed.keys() == [at(0, 2)]
  expect town.setbacks.map(setback => (setback.cell, setback.trouble)) == [(at(0, 2), :spoiled)]
}

test "a tile can be placed on its one bad cell, since the other copies take" {
  var town = town_on([(at(0, -2), :dust)])
  build_spokes(edit town, 1)
  build(edit town, :fern, 0, -2)
  expect town.failed.keys() == [at(0, -2)]
}

test "an arm stops at thin film, and catches up in waves once the bridge is braced" {
  var town = town_on([(at(0, 2), :thin)])
  build_spokes(edit town, 4)
  expect town.setbacks.map(setback => (setback.cell, setback.trouble))
    == [(at(0, 2), :unbraced), (at(0, 3), :cut_off), (at(0, 4), :cut_off)]

  build(edit town, :fern, 1, -2)
  expect town.failed.is_empty()
  expect [2, 3, 4].map(ring => town.ice.tiles[Cell { q: 0, r: ring }].froze)
    == [1, 2, 3].map(wave => Freeze { turn: 6, wave })
}

test "a second placement fills just the hole that the first one left" {
  var town = town_on([(at(0, 2), :rose)])
  build_spokes(edit town, 1)
  build(edit town, :spire, 0, -2)
  build(edit town, :fern, 0, -2)
  expect town.ice.piece_at(at(0, 2)) == :fern and town.ice.piece_at(at(0, -2)) == :spire
  expect town.failed.is_empty() and town.ice.tiles.size == 13
}

test "a town stops growing when it runs out of tiles" {
  var town = town_on(), choice: u16 = 0
  while town.can_grow() {
    if choose_move(town, choice) is some(move) { town.place(move) }
    choice += 1
  }

  expect town.moves.size == 27
}

test "on clear film, all six arms grow alike" (choices: [u16; 24]) {
  var town = town_on()
  for choice in choices {
    if choose_move(town, choice) is some(move) { town.place(move) }
  }

  expect town.setbacks.is_empty()
  for cell, tile in town.ice.tiles {
    next = town.ice.tiles[cell.turned()]
    expect (next.plan, next.parent, next.is_knit) == (tile.plan, tile.parent.turned(), tile.is_knit)
  }
}

// The rules as the page words them, with none of the town's bookkeeping.
fn can_take(standing: Map<Cell, Piece>, film: Film, cell: Cell, piece: Piece) -> Bool {
  around = standing.keys().filter(other => other.steps_to(cell) == 1).map(other => standing[other])
  is_by_street = around.has(:street) or around.has(:crystal)
  ground = film.ground_at(cell)
  match piece {
    :crystal => cell == center
    :street => around.size >= if ground == :thin { 2 } else { 1 }
    :spire => is_by_street and ground != :thin and ground != :rose
    :fern => is_by_street and ground != :dust and ground != :gold
  }
}

test "the ice matches a slow model that freezes one copy at a time" (
  seed: Seed,
  choices: [u16; 24],
) {
  set_time_limit(120s)
  var town = Town(film.blow(seed)), wanted = Map<Cell, Piece>(), standing = Map<Cell, Piece>()
  for choice in choices {
    move = choose_move(town, choice) else continue
    town.place(move)
    var cell = move.cell
    for _ in 0..6 {
      wanted[cell] = move.piece
      cell = cell.turned()
    }

    while wanted.keys().last_where(next => {
      not standing.has(next) and can_take(standing, town.film, next, wanted[next])
    }) is some(next) {
      standing[next] = wanted[next]
    }

    expect Map.of(town.ice.tiles.keys(), icy => (icy, town.ice.tiles[icy].plan.piece)) == standing
  }
}
