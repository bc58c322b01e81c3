// The places where a snowflake's copies didn't all take, and what happened at each.
import ./film { Ground }
import ./hex { Cell }
import ./ice { Tile }
import ./town { Setback, Town }

// `tile` is the ice that's there now, if the gap was ever closed.
pub data Flaw { key cell: Cell, ground: Ground, setbacks: List<Setback>, tile: Tile? }

// The flaws are in the order that they appeared.
pub fn flaws_in(town: Town) -> List<Flaw> {
  var by_cell = Map<Cell, Flaw>()
  for setback in town.setbacks {
    cell = setback.cell
    flaw = Flaw {
      cell,
      ground: town.film.ground_at(cell),
      setbacks: [],
      tile: town.ice.tiles.get(cell),
    }

    by_cell.get_or_insert(cell, flaw).setbacks.push(setback)
  }

  by_cell.values()
}

// A flaw has healed if its cell now has the piece that its five fellows were first given.
pub fn Flaw.has_healed(self) -> Bool { @tile?.plan.piece == @setbacks[0].plan.piece }

// The share of the copies that came out as they were first placed, in whole percent. It's rounded
// down, so only a snowflake whose arms all match is 100% perfect.
pub fn perfection(town: Town) -> Int {
  copies = town.ice.tiles.size + town.failed.size
  if copies == 0 { return 100 }
  (copies - flaws_in(town).count(flaw => not flaw.has_healed())) * 100 / copies
}
