// Taking back an earlier placement. The player is shown a Lift before choosing, and gets its town.
import ./census
import ./hex { Cell }
import ./ice { Plan }
import ./record
import ./town { Town }
import ./wishes { Wish }

// `needed_by` has the first later placement that would have been refused without this one.
pub type Refusal = no_ice | first_crystal | needed_by(Plan)

pub data Lift {
  // The placement that's taken back.
  plan: Plan,
  // The town as if that placement had never been made.
  after: Town,
  // Its copies, frozen or failed.
  going: List<Cell>,
  // The ice of other placements that wouldn't have frozen without it.
  thawing: List<Cell>,
  // The cells where another placement's copy would be ice, and isn't now.
  freezing: List<Cell>,
  gain: Int,
  star_gain: Int,
  // The wishes whose state would change.
  wishes: List<Wish>,
}

pub type Prospect = allowed(Lift) | refused(Refusal)

// What would come of lifting the ice in a cell.
pub fn at(town: Town, cell: Cell) -> Prospect {
  plan = town.ice.tiles.get(cell)?.plan else return :refused(:no_ice)
  if plan.piece == :crystal { return :refused(:first_crystal) }
  var kept = copy town.moves
  _ = kept.remove(plan.turn - 1)
  after = record.replay(town.film, kept)
  if kept.get(after.moves.size) is some(stranded) {
    return :refused(:needed_by(Plan { piece: stranded.piece, turn: after.moves.size + 2 }))
  }

  :allowed(describe(town, plan, after))
}

fn describe(town: Town, plan: Plan, take after: Town) -> Lift {
  Lift {
    plan,
    going: cells_of(town, plan),
    thawing: town.ice.tiles.keys().filter(cell => {
      town.plan_at(cell) != plan and not is_same_ice(town, after, plan, cell)
    }),
    freezing: after.ice.tiles.keys().filter(cell => not is_same_ice(town, after, plan, cell)),
    gain: census.sprites_in(after) - census.sprites_in(town),
    star_gain: wishes.stars_in(after) - wishes.stars_in(town),
    wishes: wishes.on(town.film).filter(wish => wish.state_in(town) != wish.state_in(after)),
    after,
  }
}

// Where a placement's copies are, apart from any that have been built over.
pub fn cells_of(town: Town, plan: Plan) -> List<Cell> {
  (town.ice.tiles.keys() + town.failed.keys()).filter(cell => town.plan_at(cell) == plan)
}

// Whether one placement's copy is ice in the cell both before and after the lift.
fn is_same_ice(before: Town, after: Town, lifted: Plan, cell: Cell) -> Bool {
  (some(was), some(now)) = (before.ice.tiles.get(cell), after.ice.tiles.get(cell)) else return false
  was.plan.turn == now.plan.turn + Int(now.plan.turn >= lifted.turn)
}
