// The places where a snowflake's copies didn't all take, and what happened at each.
import ./film { Ground }
import ./hex { Cell }
import ./ice { Tile }
import ./town { Setback, Town }

// `tile` is the ice that's there now, if the gap was ever closed.
pub data Flaw { key cell: Cell, ground: Ground, setbacks: List<Setback>, tile: Tile? }

// The flaws are in the order that they appeared.
pub fn flaws_in(town: Town) -> List<Flaw> {
  claim every flaw in result { tells_all(flaw, town, town.setbacks) }
  claim every setback in town.setbacks {
    any flaw in result { flaw.cell == setback.cell }
  }

  claim result.all_distinct(flaw => flaw.cell)

  var by_cell = Map<Cell, Flaw>()
  for done, setback in town.setbacks {
    invariant every cell, flaw in by_cell {
      flaw.cell == cell and tells_all(flaw, town, town.setbacks[..done])
    }

    invariant every earlier in town.setbacks[..done] { by_cell.has(earlier.cell) }

    cell = setback.cell
    flaw = Flaw {
      cell,
      ground: town.film.ground_at(cell),
      setbacks: [],
      tile: town.ice.tiles.get(cell),
    }

    by_cell.get_or_insert(cell, flaw).setbacks.push(setback)
  }

  by_cell.values()
}

// The flaw has each of its cell's setbacks in order, and the ground and ice that are there.
spec fn tells_all(flaw: Flaw, town: Town, setbacks: [Setback]) -> Bool {
  flaw.setbacks.size > 0
    and flaw.setbacks == setbacks.filter(setback => setback.cell == flaw.cell)
    and flaw.ground == town.film.ground_at(flaw.cell)
    and flaw.tile == town.ice.tiles.get(flaw.cell)
}

// A flaw has healed if its cell now has the piece that its five fellows were first given.
pub fn Flaw.has_healed(self) -> Bool { @tile?.plan.piece == @setbacks[0].plan.piece }

// The share of the copies that came out as they were first placed, in whole percent. It's rounded
// down, so only a snowflake whose arms all match is 100% perfect.
pub fn perfection(town: Town) -> Int {
  claim terminates
  claim never panics
  claim (result == 100)
    == every flaw in flaws_in(town) { flaw.tile?.plan.piece == flaw.setbacks[0].plan.piece }

  copies = town.ice.tiles.size + town.failed.size
  if copies == 0 { return 100 }
  (copies - flaws_in(town).count(flaw => not flaw.has_healed())) * 100 / copies
}
