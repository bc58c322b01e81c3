import ./helpers { at, build, build_spokes, town_on }

// The crystal, streets, spires, gardens, good ground, reflections and knits.
fn tally(town: Town) -> List<Int> {
  Attraction.all.map(attraction => sprites_from(town, attraction))
}

expect sprites_in(town_on()) == 1

test "a tile on a spoke is its own reflection, and a spire counts its steps from the center" {
  var town = town_on()
  build_spokes(edit town, 3)
  build(edit town, :spire, 0, -4)
  expect tally(town) == [1, 18, 24, 0, 0, 24, 0] and sprites_in(town) == 67
}

test "a garden counts its open sides, and earns more once it's mirrored" {
  var town = town_on()
  build_spokes(edit town, 4)
  build(edit town, :fern, 1, -4)
  expect sprites_at(town, at(1, -4)) == 4
  build(edit town, :fern, -1, -3)
  expect sprites_at(town, at(1, -4)) == 5
  build(edit town, :street, 1, -3)
  expect sprites_at(town, at(1, -4)) == 4
}

test "ground helps one copy, and a spoiled one houses nobody and reflects nothing" {
  var town = town_on([(at(1, -4), :rose), (at(-1, 4), :gold)])
  build_spokes(edit town, 4)
  build(edit town, :fern, 1, -4)
  build(edit town, :fern, -1, -3)
  expect [at(1, -4), at(-1, 4), at(1, 3)].map(cell => sprites_at(town, cell)) == [9, 0, 4]
  expect tally(town) == [1, 24, 0, 44, 4, 34, 0]
}

test "a knit counts its steps from the center" {
  var town = town_on()
  build_spokes(edit town, 3)
  build(edit town, :street, 1, -3)
  build(edit town, :street, 2, -3)
  expect tally(town) == [1, 30, 0, 0, 0, 30, 18]
}

expect [0, 74, 75, 699, 700, 5000].map(rank_for)
  == [:camp, :camp, :hamlet, :city, :capital, :capital]

expect Rank.city.next() == :capital and Rank.capital.next() is none
