// How many sprites live in a town, which is its score.
import ./hex { Cell, Direction }
import ./ice { Tile }
import ./pieces
import ./town { Town }

pub const ground_bonus = 4
pub const reflection_bonus = 1

// The things that draw sprites to a tile.
pub table Attraction | label: Str {
  crystal            | "First crystal"
  streets            | "Streets"
  spires             | "Spires"
  gardens            | "Fern gardens"
  ground             | "Good ground"
  reflections        | "Reflections"
  knits              | "Knits"
}

fn drawn_to(town: Town, cell: Cell, tile: Tile, attraction: Attraction) -> Int {
  piece = tile.plan.piece
  match attraction {
    :crystal if piece == :crystal => 1
    :streets if piece == :street => 1
    :spires if piece == :spire => cell.ring()
    :gardens if piece == :fern => Direction.all.size - town.ice.icy_neighbors(cell).size
    :ground if pieces.helps(town.film.ground_at(cell), piece) => ground_bonus
    :reflections if piece != :crystal and town.ice.piece_at(cell.mirrored()) == piece =>
      reflection_bonus
    :knits if tile.is_knit => cell.ring()
    else => 0
  }
}

pub fn sprites_at(town: Town, cell: Cell) -> Int {
  tile = town.ice.tiles.get(cell) else return 0
  Attraction.all.sum(attraction => drawn_to(town, cell, tile, attraction))
}

pub fn sprites_from(town: Town, attraction: Attraction) -> Int {
  town.ice.tiles.keys().sum(cell => drawn_to(town, cell, town.ice.tiles[cell], attraction))
}

pub fn sprites_in(town: Town) -> Int { town.ice.tiles.keys().sum(cell => sprites_at(town, cell)) }

pub table Rank | label: Str | least: Int {
  camp         | "camp"     | 0
  hamlet       | "hamlet"   | 75
  village      | "village"  | 250
  town         | "town"     | 450
  city         | "city"     | 600
  capital      | "capital"  | 700
}

pub fn rank_for(sprites: Int) -> Rank {
  Rank.all.last_where(rank => rank.least <= sprites) else :camp
}

pub fn Rank.next(self) -> Rank? { Rank.all.get(Int(self) + 1) }
