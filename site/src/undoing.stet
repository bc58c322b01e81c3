// Taking moves back and putting them back: Undo, Redo and lifts.
import ./game
import ./hand
import ./rules/history { History, Lifted }
import ./rules/record { Record }
import ./saving

// The town as this tab's latest Undo, Redo or lift left it, with what can be redone or put back.
// That chance ends in two ways, which are the task and the function just below.
var recent: History? = none

// It ends when the town changes in any other way, by a placement or in another tab.
task forget_when_the_town_changes {
  restart on saving.building

  if @recent?.town != saving.building { forget() }
}

// It also ends when the player pops, finishes or starts a town, even if the next looks the same.
pub fn forget() { @recent = none }

pub live can_redo = @recent is some(recent) and not recent.undone.is_empty()
pub live latest_lift: Lifted? = if @recent is some(recent) { recent.lifted.last() } else { none }

// Puts back the latest lift. If there's none, takes the latest tile back into the player's hand.
pub fn undo() {
  last = game.town.moves.last() else return
  if @latest_lift is none {
    hand.pick_up(if last.piece == :crystal { :street } else { last.piece })
  }

  _ = take_step(it => it.undo())
}

// Puts back the tile that was most recently taken back.
pub fn redo() {
  if @can_redo { _ = take_step(it => it.redo()) }
}

// Returns false if another tab has changed the town, and nothing was lifted.
pub fn lift(turn: Int) -> Bool { take_step(it => it.lift(turn)) }

// Saves the town that the step leaves, unless another tab has changed it first.
fn take_step(step: fn(edit History)) -> Bool {
  var next = @recent else History(Record { seed: game.seed, moves: game.town.moves })
  step(edit next)
  is_saved = game.change(saving.building, next.town)
  @recent = if is_saved { next } else { none }
  is_saved
}
