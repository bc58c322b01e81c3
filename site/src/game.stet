// The town that's being built, and what the player has in hand.
import widgets/toasts
import ./rules/census
import ./rules/film { Seed }
import ./rules/forecast { Forecast }
import ./rules/hex { Cell }
import ./rules/history { History }
import ./rules/lift { Prospect }
import ./rules/link
import ./rules/pieces { Piece }
import ./rules/record { Built, Record }
import ./rules/town { Move }
import ./rules/wishes
import ./saving
import ./sound
import ./tune

var chosen = Piece.street
var wants_to_lift = false

// The town as this tab's latest Undo, Redo or lift left it. It's none once the town changes another
// way.
var recent: History? = none

// The cell that the player is aiming at.
pub var aim: Cell? = none

pub live rival: Built? = if saving.rival_code is some(code) { link.read(code) } else { none }
pub live is_building = saving.building is not none
pub live seed: Seed = saving.building?.seed else 0
live ground = film.blow(@seed)
pub live town = record.replay(@ground, saving.building?.moves else [])
pub live sprites = census.sprites_in(@town)
pub live wished = wishes.on(@ground)
pub live stars = wishes.stars_in(@town)
pub live is_complete = not @town.can_grow()
pub live can_redo = @recent is some(recent) and not recent.undone.is_empty()

pub live latest_lift: history.Lifted? = if @recent is some(recent) {
  recent.lifted.last()
} else {
  none
}

pub live is_lifting = @wants_to_lift and not @town.moves.is_empty()

// This is the piece that was chosen, for as long as there's one to place and Lift is off.
pub live piece_in_hand: Piece? = if @town.moves.is_empty() {
  Piece.crystal
} else if @is_lifting {
  none
} else {
  [@chosen, :street, :spire, :fern].first_where(piece => @town.left_of(piece) > 0)
}

// The cells where the piece in hand would take.
pub live openings = hex.all_cells().filter(cell => {
  @piece_in_hand is some(piece) and @town.would_take(piece, cell)
})

live aimed_move = move_at(@aim)
pub live outlook: Forecast? = @aimed_move.map(move => forecast.of(@town, move))

pub live prospect: Prospect? = if @is_lifting {
  @aim.map(cell => lift.at(@town, cell))
} else {
  none
}

fn move_at(cell: Cell?) -> Move? { Move { piece: try @piece_in_hand, cell: try cell } }

// Another tab can change the town while a question is up, or without this tab hearing of it. So
// `seen` is the town that the player had in front of them, and any other is left alone.
fn replace_town(seen: Record?, next: Record?, rival: Built? = none) -> Bool {
  is_replaced = saving.change(it => {
    if it.building is not none and it.building != seen { return false }
    it.building = copy next
    it.rival = rival.map(town => link.code_for(town.record()))
    true
  })

  @recent = none
  @wants_to_lift = false
  if not is_replaced {
    toasts.show("Your town has changed in another tab, so it's been kept.")
  }

  is_replaced
}

// Returns false if that would lose any town but `seen`.
pub fn start(on_bubble: Seed, seen: Record?, rival: Built?) -> Bool {
  if not replace_town(seen, Record { seed: on_bubble }, rival: rival) { return false }
  @chosen = :street
  @aim = none
  true
}

pub fn abandon(seen: Record?) { _ = replace_town(seen, none) }

// Moves `seen` to the album, and returns it. Any other town that's being built is left alone.
pub fn finish(seen: Record) -> Built {
  finished = seen.replay()
  saving.change(it => {
    if it.building == seen {
      it.building = none
      it.rival = none
    }

    if not it.album.any(other => finished.is_of(other)) {
      it.album.insert(0, finished.built.record())
    }
  })

  @recent = none
  @wants_to_lift = false
  finished.built
}

pub fn aim_at(cell: Cell?) {
  if cell != @aim { @aim = cell }
}

pub fn choose(piece: Piece) {
  if not @town.moves.is_empty() and @town.left_of(piece) > 0 { pick_up(piece) }
}

fn pick_up(piece: Piece) {
  @chosen = piece
  @wants_to_lift = false
}

pub fn toggle_lift() {
  @wants_to_lift = not @is_lifting and not @town.moves.is_empty()
}

// Places or lifts at the cell that's aimed at.
pub fn confirm() {
  if @is_lifting { lift_tile() } else { place() }
}

fn place() {
  move = @aimed_move else return
  if @town.refusal_of(move) is not none { return }
  _ = save_town(saving.building, Record { seed: @seed, moves: @town.moves + [move] })
  @recent = none
  sound.play(tune.of_latest_turn(@town))
}

fn lift_tile() {
  some(:allowed(shown)) = @prospect else return
  plan = shown.plan
  var next = history_so_far()
  next.lift(plan.turn)
  if save_town(saving.building, next.town) {
    @recent = next
    pick_up(plan.piece)
  } else {
    @recent = none
    toasts.show("Your town has changed in another tab, so nothing was lifted.")
  }
}

fn history_so_far() -> History {
  @recent else History(Record { seed: @seed, moves: @town.moves })
}

// Puts back the latest lift. If there's none, takes the latest tile back into the player's hand.
pub fn undo() {
  last = @town.moves.last() else return
  if @latest_lift is none {
    pick_up(if last.piece == :crystal { :street } else { last.piece })
  }

  var next = history_so_far()
  next.undo()
  @recent = if save_town(saving.building, next.town) { next } else { none }
}

// Puts back the tile that was most recently taken back.
pub fn redo() {
  if not @can_redo { return }
  var next = @recent.take() else return
  seen = copy next.town
  next.redo()
  if save_town(seen, next.town) { @recent = next }
}

// Drops what no longer fits the town, whichever tab has changed it.
task catch_up {
  restart on saving.building

  if @recent?.town != saving.building { @recent = none }
  if @town.moves.is_empty() { @wants_to_lift = false }
}

// Returns false if another tab has changed the town from `seen`, and that tab's change stands.
fn save_town(seen: Record?, changed: Record) -> Bool {
  saving.change(it => {
    if it.building is none or it.building != seen { return false }
    it.building = copy changed
    true
  })
}
