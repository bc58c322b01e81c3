test "the showcase is a town that the rules allow, and it has a few flaws" {
  town = showcase.record().replay().town
  expect town.moves.size == plan.size and town.failed.size == 2
}
