import ./film { Seed }
import ./helpers { at, build, build_spokes, choose_move, town_on }

test "a bridge that's braced heals, and a gap that's filled with another piece doesn't" {
  var town = town_on([(at(0, 2), :thin), (at(0, -4), :rose)])
  build_spokes(edit town, 3)
  expect flaws_in(town).map(flaw => flaw.cell) == [at(0, 2), at(0, 3)]
  expect perfection(town) == 89  // That's 17 of 19.

  build(edit town, :fern, 1, -2)
  expect flaws_in(town).size == 2 and perfection(town) == 100

  build(edit town, :spire, 0, -4)
  build(edit town, :fern, 0, -4)
  expect flaws_in(town).map(flaw => flaw.has_healed()) == [true, true, false]
  expect perfection(town) == 96  // That's 30 of 31.
}

test "a town that's 100% perfect looks the same when it's turned" (seed: Seed, choices: [u16; 8]) {
  var town = Town(film.blow(seed))
  for choice in choices {
    town.place(choose_move(town, choice) else continue)
    ice = town.ice
    is_symmetric = ice.tiles.keys().all(cell => ice.piece_at(cell.turned()) == ice.piece_at(cell))
    expect (perfection(town) == 100) == is_symmetric
  }
}
