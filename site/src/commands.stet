// The keyboard's shortcuts. The keys that aim and place are in aiming.stet.
import widgets/shortcuts { Command }
import ./hand
import ./rules/pieces { Piece }
import ./undoing

pub type Action = choose(Piece) | lift | undo | redo

pub const while_building: List<Command<Action>> = [
  Command { id: :choose(:street), label: "Pick up a street", keys: "1" },
  Command { id: :choose(:spire), label: "Pick up a spire", keys: "2" },
  Command { id: :choose(:fern), label: "Pick up a fern garden", keys: "3" },
  Command { id: :lift, label: "Turn Lift on or off", keys: "4" },
  Command { id: :undo, label: "Undo", keys: "mod+z" },
  Command { id: :redo, label: "Redo", keys: "mod+shift+z" },
]

pub fn run(action: Action) {
  match action {
    :choose(piece) => hand.choose(piece)
    :lift => hand.toggle_lift()
    :undo => undoing.undo()
    :redo => undoing.redo()
  }
}
