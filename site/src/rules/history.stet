// A town, and the moves that have been taken back from it.
import ./lift
import ./record { Record }
import ./town { Move }

// A move that's been lifted, and the turn that it had just before.
pub data Lifted { turn: Int, move: Move }

// `undone` is in the order that its moves were made, and `lifted` in the order of the lifts.
pub type History {
  pub readonly town: Record,
  pub readonly undone: List<Move> = [],
  pub readonly lifted: List<Lifted> = [],
}
  claim @lifted.is_empty() or @undone.is_empty()
  // Each lift has its place to go back to, once the later ones are back.
  claim every i, it in @lifted { 1 <= it.turn <= @town.moves.size + @lifted.size - i }

pub fn History.new(take town: Record) -> History { History { town } }

pub fn History.lift(edit self, turn: Int) {
  require 1 <= turn <= @town.moves.size
  claim @town.seed == old @town.seed and @town.moves == lift.without(old @town.moves, turn)
  claim @lifted == old @lifted + [Lifted { turn, move: old @town.moves[turn - 1] }]
  claim @undone.is_empty()

  @lifted.push(Lifted { turn, move: @town.moves.remove(turn - 1) })
  @undone.clear()
}

// Puts back the latest lift if there is one, and otherwise takes back the latest move.
pub fn History.undo(edit self) {
  claim if old @lifted.is_empty() {
    is_same_game(self, old self) and @town.moves.size == max(old @town.moves.size - 1, 0)
  }

  claim @lifted == (old @lifted)[..max(old @lifted.size - 1, 0)]

  if @lifted.pop() is some(latest) {
    @town.moves.insert(latest.turn - 1, latest.move)
  } else if @town.moves.pop() is some(move) {
    @undone.insert(0, move)
  }
}

// Undo leaves all as it was before the lift, but with nothing to redo. That includes the earlier
// lifts, so it holds for any run of them.
pub proof fn undo_puts_a_lift_back(before: History, turn: Int) {
  require 1 <= turn <= before.town.moves.size

  spec after = lifted_and_undone(before, turn)
  claim after.town == before.town and after.lifted == before.lifted and after.undone.is_empty()
}

// Only the claim above uses this.
fn lifted_and_undone(take before: History, turn: Int) -> History {
  require 1 <= turn <= before.town.moves.size

  var after = before
  after.lift(turn)
  after.undo()
  after
}

pub fn History.redo(edit self) {
  claim is_same_game(self, old self)
  claim @undone.size == max(old @undone.size - 1, 0)

  if not @undone.is_empty() { @town.moves.push(@undone.remove(0)) }
}

// The two have the same moves on the same bubble, and differ only in how many are undone.
spec fn is_same_game(a: History, b: History) -> Bool {
  a.town.seed == b.town.seed and a.town.moves + a.undone == b.town.moves + b.undone
}
