// What the sprites wish for on a bubble, and what has come of it.
import ./film { Film, Ground }
import ./hex { Cell }
import ./pieces { Piece }
import ./town { Town }

// Their cells are chosen in this order, each as near as it can be to `steps` from the center.
pub table Kind | title: Str        | piece: Piece | ground: Ground | steps: Int {
  bridge       | "Bridge"          | :street      | :thin          | 6
  garden       | "Blooming garden" | :fern        | :rose          | 7
  spire        | "Gilded spire"    | :spire       | :gold          | 8
}

pub data Wish { key kind: Kind, cell: Cell }

pub type State = open | granted | lost

pub fn on(film: Film) -> List<Wish> {
  claim terminates
  claim never panics
  claim result.size <= 3

  // No wish is for a piece that its ground would spoil, and granting one never builds on another.
  claim every wish in result { pieces.is_helped(wish.kind.piece, film.ground_at(wish.cell)) }
  claim every later in 0..result.size {
    every earlier in 0..later { not result[earlier].cell.copies().has(result[later].cell) }
  }

  var chosen = List<Wish>()
  for kind in Kind.all {
    if cell_for(kind, film, chosen) is some(cell) { chosen.push(Wish { kind, cell }) }
  }

  chosen
}

fn cell_for(kind: Kind, film: Film, earlier: [Wish]) -> Cell? {
  claim if result is some(cell) { is_candidate(cell, kind, film, earlier) }
  claim every other: Cell {
    if is_candidate(other, kind, film, earlier) {
      result is some(cell) and (cell == other or comes_before(cell, other, terms_of(kind).2))
    }
  }

  cells = film.marks.keys().filter(cell => {
    film.marks[cell] == kind.ground and not earlier.any(wish => wish.cell.copies().has(cell))
  })

  cells.min_by(cell => ((cell.ring() - kind.steps).abs(), cell.ring(), steps_from_north(cell)))
}

// README.md's piece, ground and steps for each wish. It shares no table with the code that it
// checks.
pub spec fn terms_of(kind: Kind) -> (Piece, Ground, Int) {
  match kind {
    :bridge => (:street, :thin, 6)
    :garden => (:fern, :rose, 7)
    :spire => (:spire, :gold, 8)
  }
}

spec fn is_candidate(cell: Cell, kind: Kind, film: Film, earlier: [Wish]) -> Bool {
  film.marks.get(cell) == terms_of(kind).1
    and every wish in earlier { not wish.cell.copies().has(cell) }
}

spec fn comes_before(a: Cell, b: Cell, steps: Int) -> Bool {
  if a.ring() == b.ring() { return steps_from_north(a) < steps_from_north(b) }
  (a_misses, b_misses) = ((a.ring() - steps).abs(), (b.ring() - steps).abs())
  a_misses < b_misses or (a_misses == b_misses and a.ring() < b.ring())
}

// How far clockwise the cell is around its ring.
fn steps_from_north(cell: Cell) -> Int {
  steps = Int(cell.bearing()) * cell.ring() + cell.steps_aside()
  if steps < 0 { steps + 6 * cell.ring() } else { steps }
}

pub fn Wish.state_in(self, town: Town) -> State {
  claim (result == :granted) == (town.ice.tiles.get(@cell)?.plan.piece == terms_of(@kind).0)
  claim (result == :open) == not town.ice.tiles.has(@cell)

  standing = town.ice.piece_at(@cell) else return :open
  if standing == @kind.piece { :granted } else { :lost }
}

// The turn on which the wish was granted or lost, which may be later than its copy was placed.
pub fn Wish.turn_settled_in(self, town: Town) -> Int? { town.ice.tiles.get(@cell)?.froze.turn }

// A wish that a placement has granted or lost.
pub data Outcome { wish: Wish, is_granted: Bool }

pub fn settled_between(before: Town, after: Town) -> List<Outcome> {
  claim tells_what_changed(result, before, after)

  on(before.film)
    .filter(wish => wish.state_in(before) == :open and wish.state_in(after) != :open)
    .map(wish => Outcome { wish, is_granted: wish.state_in(after) == :granted })
}

// The outcomes are of just the wishes that were open and no longer are, and each is true.
pub spec fn tells_what_changed(outcomes: [Outcome], before: Town, after: Town) -> Bool {
  (every outcome in outcomes {
    on(before.film).has(outcome.wish)
      and outcome.wish.state_in(before) == :open
      and outcome.wish.state_in(after) == if outcome.is_granted { :granted } else { :lost }
  })
    and every wish in on(before.film) {
      if wish.state_in(before) == :open and wish.state_in(after) != :open {
        any outcome in outcomes { outcome.wish == wish }
      }
    }
}

pub fn settled_on_latest_turn(town: Town) -> List<Outcome> {
  on(town.film)
    .filter(wish => wish.turn_settled_in(town) == town.moves.size)
    .map(wish => Outcome { wish, is_granted: wish.state_in(town) == :granted })
}

pub fn stars_in(town: Town) -> Int {
  claim terminates
  claim never panics
  claim result == on(town.film).count(wish => {
    town.ice.tiles.get(wish.cell)?.plan.piece == terms_of(wish.kind).0
  })

  on(town.film).count(wish => wish.state_in(town) == :granted)
}
