import ./film { Seed }
import ./helpers { at, build_spokes, choose_move, town_on }
import ./hex { center }

test "the center has one landing" {
  forecast = of(Town(film.Film {}), Move { piece: :crystal, cell: center })
  expect forecast.landings == [Landing { cell: center, ground: :clear, fate: :takes, sprites: 1 }]
  expect forecast.gain == 1
}

test "the landings start from the north, wherever the tile is placed" {
  var town = town_on([(at(2, -2), :gold), (at(0, 2), :rose)])
  build_spokes(edit town, 1)
  forecast = of(town, Move { piece: :spire, cell: at(-2, 0) })
  expect forecast.landings.map(landing => landing.sprites) == [3, 7, 3, 0, 3, 3]
  expect forecast.landings[3].fate == :fails_by(:spoiled)
  expect forecast.gain == 19 and forecast.taking() == 5
}

test "a copy's tone goes by its fate, and by its ground if it takes" {
  var town = town_on([(at(2, -2), :gold), (at(0, 2), :rose), (at(-2, 0), :thin)])
  build_spokes(edit town, 1)
  (piece, cell, tones) = each<(Piece, Cell, List<Tone>)>(
    (:spire, at(0, -2), [:takes, :thrives, :takes, :spoiled, :takes, :spoiled]),
    (:street, at(0, -2), [:takes, :takes, :takes, :takes, :takes, :waits]),
    (:street, at(0, -1), List.filled(6, Tone.built)),
  )

  forecast = of(town, Move { piece, cell })
  expect forecast.landings.map(landing => forecast.tone_of(landing)) == tones
}

test "a brace is forecast to wake the arm that's waiting for it" {
  var town = town_on([(at(0, 2), :thin)])
  build_spokes(edit town, 3)
  expect of(town, Move { piece: :fern, cell: at(1, -2) }).woken == [at(0, 2), at(0, 3)]
}

test "a copy is forecast to take just if it then does" (seed: Seed, choices: [u16; 12]) {
  var town = Town(film.blow(seed))
  for choice in choices {
    move = choose_move(town, choice) else continue
    forecast = of(town, move)
    was_free = forecast.landings.map(landing => not town.ice.covers(landing.cell))
    town.place(move)
    for i, landing in forecast.landings {
      expect (landing.fate == :takes) == (was_free[i] and town.ice.covers(landing.cell))
    }
  }
}
