// The soap film that the town is built on. A bubble's seed decides all of its ground.
import random
import ./hex { Cell }

pub const seed_count = 100_000_000

pub type Seed = Int where 0 <= it < seed_count

pub table Ground | title: Str {
  clear          | "Clear film"
  thin           | "Thin film"
  dust           | "Dust"
  rose           | "Rose pool"
  gold           | "Gold pool"
}

// The film is clear wherever it has no mark.
pub data Film { marks: Map<Cell, Ground> = Map() }

pub fn Film.ground_at(self, cell: Cell) -> Ground { @marks.get(cell) else :clear }

// Nothing lands nearer to the center than this, so that every town gets a fair start.
const first_marked_ring = 2

data Scattering { ground: Ground, patches: Int, smallest: Int, largest: Int }

const scatterings = [
  Scattering { ground: :rose, patches: 5, smallest: 3, largest: 6 },
  Scattering { ground: :gold, patches: 5, smallest: 3, largest: 6 },
  // A thin spot is one cell wide, so that one tile beside it is enough to brace a bridge.
  Scattering { ground: :thin, patches: 11, smallest: 1, largest: 1 },
  Scattering { ground: :dust, patches: 17, smallest: 1, largest: 1 },
]

// Old links rest on these draws. So it only uses `below` and `shuffle`, whose results Stet promises
// to keep from one release to the next. It makes no such promise of `choice` or `between`.
pub fn blow(seed: Seed) -> Film {
  claim terminates
  claim never panics

  // Every town gets a fair start.
  claim every cell, _ in result.marks { cell.ring() >= 2 }

  var rng = random.new(seed), film = Film {}
  cells = hex.all_cells()
  for scattering in scatterings {
    for _ in 0..scattering.patches {
      starts = cells.filter(cell => film.has_room_for_patch(cell))
      if starts.is_empty() { continue }
      start = starts[rng.below(starts.size)]
      size = scattering.smallest + rng.below(scattering.largest - scattering.smallest + 1)
      film.spread(scattering.ground, start, size, edit rng)
    }
  }

  film
}

fn Film.can_mark(self, cell: Cell) -> Bool {
  cell.ring() >= first_marked_ring and not @marks.has(cell)
}

// Patches start apart from each other and inside the rim, which spreads them over the bubble.
fn Film.has_room_for_patch(self, cell: Cell) -> Bool {
  @can_mark(cell) and cell.ring() < hex.reach and @marked_sides(cell) == 0
}

fn Film.marked_sides(self, cell: Cell) -> Int { cell.neighbors().count(other => @marks.has(other)) }

// Grows a patch from `start`, a cell at a time. It fills the cells beside `start` before it goes
// further, so that it comes out round.
fn Film.spread(edit self, ground: Ground, start: Cell, size: Int, edit rng: random.Rng) {
  proved require start.ring() >= 2
  claim every cell, _ in @marks { cell.ring() >= 2 or (old @marks).has(cell) }

  var shore: List<Cell> = [start]
  for _ in 0..size {
    invariant every other in shore { other.ring() >= 2 }

    rng.shuffle(edit shore)
    cell = shore.min_by(other => (other.steps_to(start), -@marked_sides(other))) else return
    @marks[cell] = ground
    shore.extend(cell.neighbors())
    shore.retain(other => @can_mark(other))
  }
}
