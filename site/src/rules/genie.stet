// Builds a town that grants all of a bubble's wishes, to show that there is one. The page doesn't
// use this. genie.tests runs it on some bubbles, and slow/grant_wishes.stet on many more.
import ./film { Seed }
import ./hex { Cell, center }
import ./pieces { Piece }
import ./town { Move, Town }
import ./wishes { Wish }

// It goes by the real rules, so true is certain. False may only mean that it took a poor route.
pub fn earns_three_stars(seed: Seed) -> Bool {
  var town = Town(film.blow(seed))
  town.place(Move { piece: :crystal, cell: center })
  wanted = wishes.on(town.film)
  for wish in wanted.sorted_by(wish => wish.cell.ring()) {
    steps = steps_to(wish, town, wanted)
    while wish.state_in(town) == :open {
      town.place(next_move(town, wish, steps, wanted) else return false)
    }
  }

  wishes.stars_in(town) == 3
}

// How far each cell is from a wish, by a way that keeps off thin film and the other wishes' copies.
fn steps_to(wish: Wish, town: Town, wanted: [Wish]) -> Map<Cell, Int> {
  kept_free = Set.of(wanted.flat_map(other => other.cell.copies()))
  var steps = Map<Cell, Int>(), shore: List<Cell> = [wish.cell], distance = 0
  steps[wish.cell] = 0
  while not shore.is_empty() {
    distance += 1
    var next = List<Cell>()
    for cell in shore.flat_map(other => other.neighbors()) {
      if steps.has(cell) or kept_free.has(cell) or town.film.ground_at(cell) == :thin { continue }
      steps[cell] = distance
      next.push(cell)
    }

    shore = next
  }

  steps
}

// Grows toward the wish, on spare gardens and spires where it can, since streets could run out.
fn next_move(town: Town, wish: Wish, steps: Map<Cell, Int>, wanted: [Wish]) -> Move? {
  if town.would_take(wish.kind.piece, wish.cell) and town.left_of(wish.kind.piece) > 0 {
    return Move { piece: wish.kind.piece, cell: wish.cell }
  }

  // The Map has the nearest cells first.
  cell =
    try steps.keys().first_where(other => other != wish.cell and town.would_take(:street, other))
  choices: List<Piece> = if steps[cell] > 1 { [:fern, :spire, :street] } else { [:street] }
  piece = try choices.first_where(other => {
    needed = wanted.count(it => it.kind.piece == other and it.state_in(town) == :open)
    town.left_of(other) > needed and town.would_take(other, cell)
  })

  Move { piece, cell }
}
