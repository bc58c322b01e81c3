// The town that's being built, and what the player has in hand.
import json { Json }
import storage
import ./rules/census
import ./rules/film { Seed }
import ./rules/forecast { Forecast }
import ./rules/hex { Cell }
import ./rules/pieces { Piece }
import ./rules/record { Record }
import ./rules/town { Move }
import ./sound
import ./tune

// The album has the finished towns, newest first.
data Saved { building: Record? = none, album: List<Record> = [] }
Saved is Json

live saved = storage.slot("frost-town", Saved {})
var chosen = Piece.street

// The cell that the player is aiming at.
pub var aim: Cell? = none

pub live album = @saved.value.album
pub live is_building = @saved.value.building is not none
pub live seed: Seed = @saved.value.building?.seed else 0
live ground = film.blow(@seed)
pub live town = record.replay(@ground, @saved.value.building?.moves else [])
pub live sprites = census.sprites_in(@town)
pub live is_complete = not @town.can_grow()

// This is the piece that was chosen, for as long as there's one to place.
pub live piece_in_hand: Piece? = if @town.moves.is_empty() {
  Piece.crystal
} else {
  [@chosen, :street, :spire, :fern].first_where(piece => @town.left_of(piece) > 0)
}

// The cells where the piece in hand would take.
pub live openings = hex.all_cells().filter(cell => {
  @piece_in_hand is some(piece) and @town.would_take(piece, cell)
})

live aimed_move = move_at(@aim)
pub live outlook: Forecast? = @aimed_move.map(move => forecast.of(@town, move))

fn move_at(cell: Cell?) -> Move? { Move { piece: try @piece_in_hand, cell: try cell } }

pub fn start(on_bubble: Seed) {
  @saved.change(it => it.building = Record { seed: on_bubble })
  @chosen = :street
  @aim = none
}

pub fn abandon() { @saved.change(it => it.building = none) }

// Moves the town to the album, and returns it.
pub fn finish() -> Record? {
  if @town.moves.is_empty() { return none }
  seen = @saved.value.building
  finished = Record { seed: @seed, moves: @town.moves }
  @saved.change(it => {
    if it.building == seen { it.building = none }
    if not it.album.has(finished) { it.album.insert(0, copy finished) }
  })

  finished
}

pub fn remove_from_album(finished: Record) {
  @saved.change(it => it.album.retain(other => other != finished))
}

pub fn restore_to_album(finished: Record, position: Int) {
  @saved.change(it => {
    if not it.album.has(finished) { it.album.insert(min(position, it.album.size), copy finished) }
  })
}

pub fn aim_at(cell: Cell?) {
  if cell != @aim { @aim = cell }
}

pub fn choose(piece: Piece) {
  if not @town.moves.is_empty() and @town.left_of(piece) > 0 { @chosen = piece }
}

pub fn place() {
  move = @aimed_move else return
  if @town.refusal_of(move) is not none { return }
  save_moves(@town.moves + [move])
  sound.play(tune.of_latest_turn(@town))
}

// Takes back the latest tile, and puts it in the player's hand.
pub fn undo() {
  last = @town.moves.last() else return
  @chosen = if last.piece == :crystal { :street } else { last.piece }
  save_moves(@town.moves[..@town.moves.size - 1])
}

// If another tab has changed the town since this one drew it, the other tab's change stands.
fn save_moves(moves: [Move]) {
  seen = @saved.value.building
  changed = Record { seed: @seed, moves }
  @saved.change(it => if it.building is not none and it.building == seen {
    it.building = copy changed
  })
}
