// Starting a town, making a move in it, and ending it.
import widgets/toasts
import ./game
import ./hand
import ./rules/film { Seed }
import ./rules/record { Built, Record }
import ./saving
import ./sound
import ./tune
import ./undoing

// Returns false if that would lose any town but `seen`, which the player has agreed to lose.
pub fn start(seed: Seed, seen: Record?, rival: Built?) -> Bool {
  if not replace_town(seen, Record { seed }, rival: rival) { return false }
  hand.pick_up(:street)
  hand.aim_at(none)
  true
}

pub fn pop(seen: Record?) { _ = replace_town(seen, none) }

pub fn finish(seen: Record) -> Built {
  leave_town()
  game.move_to_album(seen)
}

fn replace_town(seen: Record?, next: Record?, rival: Built? = none) -> Bool {
  leave_town()
  is_replaced = game.replace_with(seen, next, rival)
  if not is_replaced {
    toasts.show("Your town has changed in another tab, so it's been kept.")
  }

  is_replaced
}

// Neither Redo nor Lift carries over to the next town.
fn leave_town() {
  undoing.forget()
  hand.stop_lifting()
}

// Places or lifts at the cell that's aimed at.
pub fn confirm() {
  if hand.is_lifting { lift() } else { place() }
}

fn place() {
  move = hand.move else return
  if game.town.refusal_of(move) is not none { return }
  _ = game.change(saving.building, Record { seed: game.seed, moves: game.town.moves + [move] })
  sound.play(tune.of_latest_turn(game.town))
}

fn lift() {
  some(:allowed(shown)) = hand.prospect else return
  plan = shown.plan
  if undoing.lift(plan.turn) {
    hand.pick_up(plan.piece)
  } else {
    toasts.show("Your town has changed in another tab, so nothing was lifted.")
  }
}
