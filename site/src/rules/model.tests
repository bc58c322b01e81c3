// The rules as README.md words them, slowly and plainly. games.tests compares the real ones with
// these. They share types with the real rules but no code, not even the geometry, so keep it so.
import ./film { Ground }
import ./pieces { Piece, Trouble }

// The coordinates q and r.
pub type Spot = (Int, Int)

const middle: Spot = (0, 0)

// These go clockwise from the north.
const spokes: List<Spot> = [(0, -1), (1, -1), (1, 0), (0, 1), (-1, 1), (-1, 0)]

// Twice the dot product, in cell widths.
fn dot(a: Spot, b: Spot) -> Int { 2 * a.0 * b.0 + a.0 * b.1 + a.1 * b.0 + 2 * a.1 * b.1 }

fn are_touching(a: Spot, b: Spot) -> Bool { spokes.has((a.0 - b.0, a.1 - b.1)) }

fn steps_out(spot: Spot) -> Int { (spot.0.abs() + spot.1.abs() + (spot.0 + spot.1).abs()) / 2 }

// A step of q is a step southeast and a step of r is a step south, so this turns those two spokes.
fn turned(spot: Spot, sixths: Int) -> Spot {
  (along_q, along_r) = (spokes[(2 + sixths) % 6], spokes[(3 + sixths) % 6])
  (spot.0 * along_q.0 + spot.1 * along_r.0, spot.0 * along_q.1 + spot.1 * along_r.1)
}

pub fn nearest_spoke(spot: Spot) -> Int {
  nearness = spokes.map(spoke => dot(spot, spoke))
  for i in 0..6 {
    if nearness[i] >= nearness[(i + 5) % 6] and nearness[i] > nearness[(i + 1) % 6] { return i }
  }

  0
}

pub fn mirror_of(spot: Spot) -> Spot {
  spoke = spokes[nearest_spoke(spot)]
  along = dot(spot, spoke)
  (along * spoke.0 - spot.0, along * spoke.1 - spot.1)
}

// A copy that has been placed. `trouble` is why it wasn't ice at the end of that turn.
pub data Attempt { spot: Spot, piece: Piece, turn: Int, trouble: Trouble? = none }

pub data Frost {
  spot: Spot,
  piece: Piece,
  placed_on: Int,
  froze_on: Int,
  wave: Int,
  parent: Spot = middle,
  is_knit: Bool = false,
}

pub data Model {
  marks: Map<Spot, Ground>,
  ice: List<Frost> = [],
  queue: List<Attempt> = [],
  attempts: List<Attempt> = [],
  played: List<Piece> = [],
  aims: List<Spot> = [],
}

pub fn Model.ground(self, spot: Spot) -> Ground { @marks.get(spot) else :clear }

pub fn Model.frost_at(self, spot: Spot) -> Frost? { @ice.first_where(frost => frost.spot == spot) }

fn Model.around(self, spot: Spot) -> List<Frost> {
  @ice.filter(frost => are_touching(frost.spot, spot))
}

fn is_street(frost: Frost) -> Bool { frost.piece is :street | :crystal }

pub fn Model.trouble(self, piece: Piece, spot: Spot) -> Trouble? {
  around = @around(spot)
  match (piece, @ground(spot)) {
    (:crystal, _) => if spot == middle { none } else { :cut_off }
    (:spire, :rose) | (:spire, :thin) | (:fern, :gold) | (:fern, :dust) => :spoiled
    _ if around.is_empty() => :cut_off
    (:street, :thin) if around.size == 1 => :unbraced
    (:street, _) => none
    else => if around.any(is_street) { none } else { :no_street }
  }
}

pub fn Model.has_left(self, piece: Piece) -> Bool {
  stock = match piece {
    :crystal => 1
    :street => 15
    :spire => 4
    :fern => 7
  }

  @played.count(other => other == piece) < stock
}

// Returns false if the placement is refused.
pub fn Model.place(edit self, piece: Piece, chosen: Spot) -> Bool {
  var spots = List<Spot>()
  for sixths in 0..6 {
    spot = turned(chosen, sixths)
    if not spots.has(spot) and @frost_at(spot) is none { spots.push(spot) }
  }

  if not @has_left(piece) or spots.all(spot => @trouble(piece, spot) is not none) { return false }
  @played.push(piece)
  @aims.push(chosen)
  turn = @played.size
  for spot in spots {
    attempt = Attempt { spot, piece, turn }
    match @queue.find_where(other => other.spot == spot) {
      some(position) => @queue[position] = attempt
      none => @queue.push(attempt)
    }
  }

  for wave in 0..@queue.size {
    ready = @queue.filter(attempt => @trouble(attempt.piece, attempt.spot) is none)
    for attempt in ready { @freeze(attempt, wave) }
  }

  for spot in spots {
    trouble = if @frost_at(spot) is none { @trouble(piece, spot) } else { none }
    @attempts.push(Attempt { spot, piece, turn, trouble })
  }

  true
}

// The town as if this turn's placement had never been made, and the later turns that are refused.
pub fn Model.without(self, turn: Int) -> (Model, List<Int>) {
  var other = Model { marks: @marks }, refused = List<Int>()
  for i, piece in @played {
    if i + 1 != turn and not other.place(piece, @aims[i]) { refused.push(i + 1) }
  }

  (other, refused)
}

fn Model.freeze(edit self, attempt: Attempt, wave: Int) {
  spot = attempt.spot
  parents = @around(spot).sorted_by(frost => {
    upright = turned(frost.spot, 6 - nearest_spoke(spot))
    (not is_street(frost), @lineage(frost.spot).size, upright)
  })

  @ice.push(Frost {
    spot,
    piece: attempt.piece,
    placed_on: attempt.turn,
    froze_on: @played.size,
    wave,
    parent: parents.first()?.spot else middle,
    is_knit: @closes_a_gap(spot),
  })

  last = @queue.pop() else panic("the copy wasn't in the queue")
  if @queue.find(attempt) is some(position) { @queue[position] = last }
}

// A tile, the one that it grew from, and so on. The first crystal is left out.
fn Model.lineage(self, from: Spot) -> List<Spot> {
  if from == middle { return [] }
  frost = @frost_at(from) else panic("there's no ice there")
  [from] + @lineage(frost.parent)
}

pub fn Model.arm(self, spot: Spot) -> Int { nearest_spoke(@lineage(spot).last() else middle) }

// Whether two tiles beside the spot are of different arms, and aren't joined by the others there.
fn Model.closes_a_gap(self, spot: Spot) -> Bool {
  around = @around(spot).map(frost => frost.spot)
  around.any(one => {
    var joined: List<Spot> = [one]
    for _ in around {
      joined =
        around.filter(next => joined.any(old_one => old_one == next or are_touching(old_one, next)))
    }

    around.any(other => not joined.has(other) and @arm(other) != @arm(one))
  })
}

// The sprites from the crystal, streets, spires, gardens, good ground, reflections and knits.
pub fn Model.sprites(self, frost: Frost) -> List<Int> {
  (spot, piece) = (frost.spot, frost.piece)
  is_helped =
    (piece, @ground(spot)) is (:fern, :rose) | (:spire, :gold) | (:street, :dust) | (:street, :thin)
  is_mirrored = piece != :crystal and @frost_at(mirror_of(spot))?.piece == piece
  [
    Int(piece == :crystal),
    Int(piece == :street),
    Int(piece == :spire) * steps_out(spot),
    Int(piece == :fern) * (6 - @around(spot).size),
    Int(is_helped) * 4,
    Int(is_mirrored),
    Int(frost.is_knit) * steps_out(spot),
  ]
}

pub fn Model.population(self) -> Int { @ice.sum(frost => @sprites(frost).sum()) }

pub fn Model.setbacks(self) -> List<Attempt> {
  @attempts.filter(attempt => attempt.trouble is not none)
}

pub fn Model.is_as_first_placed(self, spot: Spot) -> Bool {
  @frost_at(spot)?.piece == @attempts.first_where(attempt => attempt.spot == spot)?.piece
}

pub fn Model.perfection(self) -> Int {
  spots = Set.of(@attempts.map(attempt => attempt.spot))
  if spots.size == 0 { return 100 }
  var matching = 0
  for spot in spots { matching += Int(@is_as_first_placed(spot)) }
  100 * matching / spots.size
}

// Runs a finger around a ring, clockwise from due north.
fn ring_of(steps: Int) -> List<Spot> {
  var spots = List<Spot>(), spot: Spot = (0, -steps)
  for side in 0..6 {
    heading = spokes[(side + 2) % 6]
    for _ in 0..steps {
      spots.push(spot)
      spot = (spot.0 + heading.0, spot.1 + heading.1)
    }
  }

  spots
}

// The piece and the spot of each wish.
pub fn Model.wishes(self) -> List<(Piece, Spot)> {
  var wishes = List<(Piece, Spot)>(), taken = List<Spot>()
  for (piece, ground, ideal) in [
    (Piece.street, Ground.thin, 6),
    (:fern, :rose, 7),
    (:spire, :gold, 8),
  ] {
    var spots = List<Spot>()
    for miss in 0..=12 {
      for steps in [ideal - miss, ideal + miss] {
        spots.append(if steps == 0 { [middle] } else { ring_of(steps) })
      }
    }

    spot = spots.first_where(it => @ground(it) == ground and not taken.has(it)) else continue
    wishes.push((piece, spot))
    for sixths in 0..6 { taken.push(turned(spot, sixths)) }
  }

  wishes
}

// For each wish whose spot has frozen: the piece that was wished for, whether it's the one that's
// there, and the turn.
pub fn Model.settled_wishes(self) -> List<(Piece, Bool, Int)> {
  @wishes().filter_map(((piece, spot)) => {
    frost = try @frost_at(spot)
    (piece, frost.piece == piece, frost.froze_on)
  })
}
