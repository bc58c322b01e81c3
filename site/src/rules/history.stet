// A town, and the moves that have been taken back from it.
import ./record { Record }
import ./town { Move }

// `undone` is in the order that its moves were made.
pub type History { pub readonly town: Record, pub readonly undone: List<Move> = [] }

pub fn History.new(take town: Record) -> History { History { town } }

pub fn History.undo(edit self) {
  claim is_same_game(self, old self)
  claim @town.moves.size == max(old @town.moves.size - 1, 0)

  if @town.moves.pop() is some(move) { @undone.insert(0, move) }
}

pub fn History.redo(edit self) {
  claim is_same_game(self, old self)
  claim @undone.size == max(old @undone.size - 1, 0)

  if not @undone.is_empty() { @town.moves.push(@undone.remove(0)) }
}

// The two have the same moves on the same bubble, and differ only in how many are undone.
spec fn is_same_game(a: History, b: History) -> Bool {
  a.town.seed == b.town.seed and a.town.moves + a.undone == b.town.moves + b.undone
}
