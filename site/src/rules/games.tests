// Whole games, which are played by the real rules and by the slow model side by side.
import random
import ./census { Attraction }
import ./film { Film, Ground, Seed }
import ./flaws
import ./forecast { Fate }
import ./hex { Cell, center }
import ./ice { Plan }
import ./lift { Lift }
import ./model { Attempt, Frost, Model, Spot }
import ./pieces { Piece, Trouble }
import ./town { Move, Town }
import ./towns { driftbridge, record_of, rimecombe }
import ./wishes

fn spot_of(cell: Cell) -> Spot { (cell.q, cell.r) }

data Game { town: Town, model: Model }

fn game_on(film: Film) -> Game {
  marks = Map.of(film.marks.keys(), cell => (spot_of(cell), film.marks[cell]))
  Game { town: Town(film), model: Model { marks } }
}

fn Game.play(edit self, move: Move) {
  before = copy @model
  foreseen = forecast.of(@town, move)
  is_accepted = @model.place(move.piece, spot_of(move.cell))
  if is_accepted { @town.place(move) } else { expect @town.place(move) fails _ }
  expect foreseen.after == @town
  if before.has_left(move.piece) { expect_forecast(foreseen, before, @model) }
  if is_accepted {
    expect_same_ice(@town, @model)
    expect_same_sprites(@town, @model)
    expect_same_flaws(@town, @model)
    expect_same_wishes(@town, @model)
  }
}

fn expect_same_ice(town: Town, model: Model) {
  expect model.ice == town.ice.tiles.map((cell, tile) => Frost {
    spot: spot_of(cell),
    piece: tile.plan.piece,
    placed_on: tile.plan.turn,
    froze_on: tile.froze.turn,
    wave: tile.froze.wave,
    parent: spot_of(tile.parent),
    is_knit: tile.is_knit,
  })

  expect town.ice.tiles.map((_, tile) => Int(tile.arm))
    == model.ice.map(frost => model.arm(frost.spot))
  expect model.queue == town.failed.map((cell, plan) => {
    Attempt { spot: spot_of(cell), piece: plan.piece, turn: plan.turn }
  })
}

fn expect_same_sprites(town: Town, model: Model) {
  by_tile = model.ice.map(frost => model.sprites(frost))
  expect town.ice.tiles.map((cell, _) => census.sprites_at(town, cell))
    == by_tile.map(sprites => sprites.sum())
  for i, attraction in Attraction.all {
    expect census.sprites_from(town, attraction) == by_tile.sum(sprites => sprites[i])
  }

  expect census.sprites_in(town) == by_tile.sum(sprites => sprites.sum())
}

fn expect_same_flaws(town: Town, model: Model) {
  setbacks = model.setbacks()
  var spots = List<Spot>()
  for setback in setbacks {
    if not spots.has(setback.spot) { spots.push(setback.spot) }
  }

  found = flaws.flaws_in(town)
  expect found.map(flaw => spot_of(flaw.cell)) == spots
  for flaw in found {
    spot = spot_of(flaw.cell)
    expect flaw.setbacks.map(
      setback => (setback.plan.piece, setback.plan.turn, some(setback.trouble))
    ) == setbacks.filter(other => other.spot == spot).map(it => (it.piece, it.turn, it.trouble))
    expect flaw.tile.map(tile => (tile.plan.piece, tile.plan.turn, tile.froze.turn))
      == model.frost_at(spot).map(frost => (frost.piece, frost.placed_on, frost.froze_on))
    expect flaw.ground == model.ground(spot) and flaw.has_healed() == model.is_as_first_placed(spot)
  }

  expect flaws.perfection(town) == model.perfection()
}

fn described(outcomes: [wishes.Outcome]) -> List<(Piece, Bool)> {
  outcomes.map(outcome => (outcome.wish.kind.piece, outcome.is_granted))
}

fn expect_same_wishes(town: Town, model: Model) {
  settled = model.settled_wishes()
  expect described(wishes.settled_on_latest_turn(town))
    == settled.filter(it => it.2 == model.played.size).map(it => (it.0, it.1))
  expect wishes.stars_in(town) == settled.count(it => it.1)
  expect settled == wishes.on(town.film).filter(wish => wish.state_in(town) != :open).map(wish => {
    turn = wish.turn_settled_in(town) else panic("it has no turn")
    (wish.kind.piece, wish.state_in(town) == :granted, turn)
  })
}

fn expect_forecast(foreseen: forecast.Forecast, before: Model, after: Model) {
  expect foreseen.gain == after.population() - before.population()
  expect described(foreseen.outcomes)
    == after.settled_wishes().filter(it => it.2 > before.played.size).map(it => (it.0, it.1))
  expect Set.of(foreseen.woken.map(spot_of))
    == Set.of(after.ice[before.ice.size..].filter_map(frost => if frost.placed_on < frost.froze_on {
      frost.spot
    } else {
      none
    }))

  for i, landing in foreseen.landings {
    spot = spot_of(landing.cell)
    fate: Fate = match (before.frost_at(spot), after.frost_at(spot)) {
      (some(standing), _) => :already_ice(standing.piece)
      (none, some(_)) => :takes
      (none, none) => :fails_by(after.trouble(foreseen.move.piece, spot) else panic("it takes"))
    }

    expect (model.nearest_spoke(spot), landing.ground, landing.fate)
      == (i, after.ground(spot), fate)
    expect landing.sprites == (after.frost_at(spot).map(frost => after.sprites(frost).sum()) else 0)
  }
}

// A film with far more marks than a bubble has, even at the center, so that many copies wait.
fn rough_film(edit rng: random.Rng) -> Film {
  grounds = [Ground.thin, :thin, :thin, :dust, :rose, :gold]
  var film = Film {}
  for cell in hex.all_cells() {
    if rng.below(3) == 0 { film.marks[cell] = grounds[rng.below(grounds.size)] }
  }

  film
}

// Most moves are aimed at one of the six copies of a cell where they'd take. The rest go anywhere.
fn random_move(town: Town, reaches_out: Bool, edit rng: random.Rng) -> Move {
  cells = hex.all_cells()
  if rng.below(8) == 0 {
    return Move { piece: Piece.all[rng.below(4)], cell: cells[rng.below(cells.size)] }
  }

  if town.moves.is_empty() { return Move { piece: :crystal, cell: center } }
  piece = [Piece.street, :street, :street, :spire, :fern, :fern][rng.below(6)]
  openings = cells.filter(cell => town.would_take(piece, cell))
  picks = rng.sample(openings, if reaches_out { 6 } else { 1 })
  copies = (picks.max_by(cell => cell.ring()) else center).copies()
  Move { piece, cell: copies[rng.below(copies.size)] }
}

fn play_a_game(seed: Seed, is_rough: Bool) -> Model {
  var rng = random.stream(seed, 1)
  var game = game_on(if is_rough { rough_film(edit rng) } else { film.blow(seed) })
  reaches_out = rng.below(3) == 0
  for _ in 0..40 { game.play(random_move(game.town, reaches_out, edit rng)) }
  game.model
}

test "any game goes as the model says" (seed: Seed, is_rough: Bool) {
  set_time_limit(180s)
  _ = play_a_game(seed, is_rough)
}

test "so do these games, in which each of the rarer things happens" {
  set_time_limit(180s)
  var seen = Set<Text>()
  for seed in 0..12 {
    ended = play_a_game(seed, seed % 3 != 0)
    for attempt in ended.setbacks() {
      seen.add(attempt.trouble?.name else "")
      if ended.setbacks().count(other => other.spot == attempt.spot) > 1 { seen.add("fails twice") }
      if ended.frost_at(attempt.spot) is none { continue }
      seen.add(if ended.is_as_first_placed(attempt.spot) { "heals" } else { "is filled" })
    }

    for (_, is_granted, _) in ended.settled_wishes() {
      seen.add(if is_granted { "grants a wish" } else { "loses a wish" })
    }

    for frost in ended.ice {
      if frost.is_knit and frost.wave > 1 { seen.add("knits in a late wave") }
      if ended.arm(frost.spot) != model.nearest_spoke(frost.spot) { seen.add("strays") }
      cell = hex.cell_at(frost.spot.0, frost.spot.1) else panic("it's off the bubble")
      if cell.neighbors().size < 6 and frost.piece == :fern { seen.add("a garden on the rim") }
    }
  }

  rarities: List<Text> = [
    "spoiled", "cut_off", "no_street", "unbraced", "fails twice", "heals", "is filled",
    "knits in a late wave", "strays", "a garden on the rim", "grants a wish", "loses a wish",
  ]
  expect seen == Set.of(rarities)
}

// Lifts the ice in a cell if that's allowed, and returns the words for what happened.
fn Game.lift(edit self, cell: Cell) -> List<Text> {
  prospect = lift.at(@town, cell)
  frost = @model.frost_at(spot_of(cell)) else panic("there's no ice there")
  if frost.piece == :crystal {
    expect prospect == :refused(:first_crystal)
    return []
  }

  (after, refused) = @model.without(frost.placed_on)
  if refused.first() is some(turn) {
    expect prospect == :refused(:needed_by(Plan { piece: @model.played[turn - 1], turn }))
    return ["is needed"]
  }

  :allowed(lifted) = prospect else panic("the lift is refused")
  expect lifted.plan == Plan { piece: frost.piece, turn: frost.placed_on }
  expect_lift(lifted, @model, after)
  self = Game { town: lifted.after, model: after }
  expect_same_ice(@town, @model)
  expect_same_sprites(@town, @model)
  expect_same_flaws(@town, @model)
  expect_same_wishes(@town, @model)
  happenings: List<(Text, Bool)> = [
    ("thaws", not lifted.thawing.is_empty()),
    ("freezes", not lifted.freezing.is_empty()),
    ("gains", lifted.gain > 0),
    ("changes a wish", not lifted.wishes.is_empty()),
  ]
  happenings.filter(it => it.1).map(it => it.0)
}

fn expect_lift(foreseen: Lift, before: Model, after: Model) {
  // Each placement is known by the turn that it had before the lift.
  lifted = foreseen.plan.turn
  turns = List.filled_by(before.played.size, i => i + 1).filter(turn => turn != lifted)
  was = before.ice.map(frost => (frost.spot, frost.placed_on))
  now = after.ice.map(frost => (frost.spot, turns[frost.placed_on - 1]))
  copies = was + before.queue.map(attempt => (attempt.spot, attempt.turn))
  expect foreseen.going.map(spot_of) == copies.filter(it => it.1 == lifted).map(it => it.0)
  expect foreseen.thawing.map(spot_of)
    == was.filter(it => it.1 != lifted and not now.has(it)).map(it => it.0)
  expect foreseen.freezing.map(spot_of) == now.filter(it => not was.has(it)).map(it => it.0)
  expect foreseen.gain == after.population() - before.population()

  (settled, left) = (before.settled_wishes(), after.settled_wishes())
  expect foreseen.star_gain == left.count(it => it.1) - settled.count(it => it.1)
  expect foreseen.wishes.map(wish => wish.kind.piece)
    == before.wishes().map(it => it.0).filter(piece => {
      settled.first_where(it => it.0 == piece)?.1 != left.first_where(it => it.0 == piece)?.1
    })
}

// After its first 20 tries at a move, a game mixes in lifts.
fn play_with_lifts(seed: Seed, is_rough: Bool) -> List<Text> {
  var rng = random.stream(seed, 2), seen = List<Text>()
  var game = game_on(if is_rough { rough_film(edit rng) } else { film.blow(seed) })
  reaches_out = rng.below(2) == 0
  for step in 0..28 {
    game.play(random_move(game.town, reaches_out, edit rng))
    if step < 20 { continue }
    for cell in rng.sample(game.town.ice.tiles.keys(), 1) { seen.append(game.lift(cell)) }
  }

  seen
}

test "any lift goes as the model says, and so does the game after it" (seed: Seed, is_rough: Bool) {
  set_time_limit(180s)
  _ = play_with_lifts(seed, is_rough)
}

test "so do these lifts, in which each of the rarer things happens" {
  set_time_limit(180s)
  var seen = Set<Text>()
  for seed in 0..12 {
    for happening in play_with_lifts(seed, seed % 3 != 0) { seen.add(happening) }
  }

  rarities: List<Text> = ["is needed", "thaws", "freezes", "gains", "changes a wish"]
  expect seen == Set.of(rarities)
}

fn play_link(code: Str) -> Model {
  found = record_of(code)
  var game = game_on(film.blow(found.seed))
  for move in found.moves { game.play(move) }
  game.model
}

// It would have 239 if each wave froze in the order that its copies were placed.
test "a town whose knits turn on the order within a wave has 244 sprites" {
  expect play_link(driftbridge).population() == 244
}

// The second town has the first one's moves, but each is aimed a third of a turn further around.
test "the copy that's aimed at joins the queue first, which can change a knit" {
  set_time_limit(120s)
  first = "89-cllskmfnkfjltjlsilsplfoksmosmgsfqsnnfqksrmsojssmsndfiqsuftsotlssmqfhufnetjhshtsng"
  second = "89-cllslkfknfnjtnjsoishpfjoshmspmsmfshnfhqserskosdssrnfjisiutbstelsfmfghfqntrjshhson"
  expect play_link(first).population() == 409 and play_link(second).population() == 414
}

test "the model agrees about a street that grants one wish and loses another, by what it wakes" {
  ended = play_link("22-cllslksljslislhslgslfslesldslcskg")
  expect ended.settled_wishes() == [(:street, true, 11), (:spire, false, 11)]
}

test "it gives the turns on which Rimecombe's wishes were settled" {
  expect play_link(rimecombe).settled_wishes() == [(:street, true, 18), (:spire, false, 25)]
}

test "every cell has the model's nearest spoke and mirror cell" {
  for cell in hex.all_cells() {
    expect Int(cell.bearing()) == model.nearest_spoke(spot_of(cell))
    expect spot_of(cell.mirrored()) == model.mirror_of(spot_of(cell))
  }
}

// A film with only a few marks has wishes far from where they're wanted, or none.
test "the wishes are where the model puts them" (seed: Seed) {
  var rng = random.stream(seed, 1)
  sparse = Film { marks: rough_film(edit rng).marks.filter((_, _) => rng.below(15) == 0) }
  for marked in [film.blow(seed), rough_film(edit rng), sparse] {
    expect wishes.on(marked).map(wish => (wish.kind.piece, spot_of(wish.cell)))
      == game_on(marked).model.wishes()
  }
}
