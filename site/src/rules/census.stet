// How many sprites live in a town, which is its score.
import ./hex { Cell, Direction }
import ./ice { Tile }
import ./pieces
import ./town { Town }

pub const ground_bonus = 4
pub const reflection_bonus = 1

// The things that draw sprites to a tile.
pub table Attraction | label: Str {
  crystal            | "First crystal"
  streets            | "Streets"
  spires             | "Spires"
  gardens            | "Fern gardens"
  ground             | "Good ground"
  reflections        | "Reflections"
  knits              | "Knits"
}

fn drawn_to(town: Town, cell: Cell, tile: Tile, attraction: Attraction) -> Int {
  piece = tile.plan.piece
  match attraction {
    :crystal if piece == :crystal => 1
    :streets if piece == :street => 1
    :spires if piece == :spire => cell.ring()
    :gardens if piece == :fern => Direction.all.size - town.ice.icy_neighbors(cell).size
    :ground if pieces.helps(town.film.ground_at(cell), piece) => ground_bonus
    :reflections if piece != :crystal and town.ice.piece_at(cell.mirrored()) == piece =>
      reflection_bonus
    :knits if tile.is_knit => cell.ring()
    else => 0
  }
}

// README.md's count for one tile. It shares no table or constant with the code that it checks.
spec fn housed(town: Town, cell: Cell, tile: Tile) -> Int {
  piece = tile.plan.piece
  steps = (cell.q.abs() + cell.r.abs() + (cell.q + cell.r).abs()) / 2
  ground = town.film.ground_at(cell)
  own = match piece {
    :crystal | :street => 1
    :spire => steps
    :fern => 6 - town.ice.site_at(cell, ground).icy_sides
  }

  is_mirrored = piece != :crystal and town.ice.tiles.get(cell.mirrored())?.plan.piece == piece
  own + 4 * Int(pieces.is_helped(piece, ground)) + Int(is_mirrored) + steps * Int(tile.is_knit)
}

pub fn sprites_at(town: Town, cell: Cell) -> Int {
  claim result == if town.ice.tiles.get(cell) is some(tile) { housed(town, cell, tile) } else { 0 }
  claim 0 <= result <= 27  // This keeps a town's total from overflowing.

  tile = town.ice.tiles.get(cell) else return 0
  prove Attraction.all.sum(attraction => drawn_to(town, cell, tile, attraction))
    == drawn_to(town, cell, tile, :crystal)
      + drawn_to(town, cell, tile, :streets)
      + drawn_to(town, cell, tile, :spires)
      + drawn_to(town, cell, tile, :gardens)
      + drawn_to(town, cell, tile, :ground)
      + drawn_to(town, cell, tile, :reflections)
      + drawn_to(town, cell, tile, :knits)
  prove cell.ring() == (cell.q.abs() + cell.r.abs() + (cell.q + cell.r).abs()) / 2
  prove town.ice.icy_neighbors(cell).size
    == town.ice.site_at(cell, town.film.ground_at(cell)).icy_sides
  prove pieces.helps(town.film.ground_at(cell), tile.plan.piece)
    == pieces.is_helped(tile.plan.piece, town.film.ground_at(cell))
  Attraction.all.sum(attraction => drawn_to(town, cell, tile, attraction))
}

pub fn sprites_from(town: Town, attraction: Attraction) -> Int {
  claim terminates
  claim never panics

  town.ice.tiles.keys().sum(cell => drawn_to(town, cell, town.ice.tiles[cell], attraction))
}

pub fn sprites_in(town: Town) -> Int {
  claim terminates
  claim never panics
  claim result >= 0

  town.ice.tiles.keys().sum(cell => sprites_at(town, cell))
}

pub table Rank | label: Str | least: Int {
  camp         | "camp"     | 0
  hamlet       | "hamlet"   | 75
  village      | "village"  | 250
  town         | "town"     | 450
  city         | "city"     | 600
  capital      | "capital"  | 700
}

pub fn rank_for(sprites: Int) -> Rank {
  Rank.all.last_where(rank => rank.least <= sprites) else :camp
}

pub fn Rank.next(self) -> Rank? { Rank.all.get(Int(self) + 1) }
