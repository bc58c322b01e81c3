import ./rules/film

test "the showcase is a town that the rules allow, and it has a few flaws" {
  town = record.replay(film.blow(showcase.seed), showcase.moves)
  expect town.moves == showcase.moves and town.failed.size == 2
}
