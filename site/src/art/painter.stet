// Puts the picture together. What seldom changes is kept in layers between frames.
import browser
import ../rules/film { Film }
import ../rules/hex { Cell }
import ../rules/ice { Tile }
import ../rules/town { Move, Town }
import ../rules/wishes
import ./bubble
import ./charms
import ./lens
import ./drawing { Pen, glow, new_layer, resize, show_layer, start_picture }
import ./sprites { Errand }
import ./tiles

const seconds_to_grow = 0.5
const seconds_to_burst = 1.3
pub const seconds_a_wave = 0.16

// `seconds` is none if the picture should stand still.
pub data Frame { is_building: Bool, seconds: F64? }

// What the still layer shows. It's drawn again whenever this changes.
data Subject { film: Film, moves: List<Move>, is_building: Bool, size: Int }

// The latest turn's tiles are left out of the still layer while they grow.
data Growth { cells: List<Cell>, starts_at: F64, ends_at: F64 }

// The stars that fly out of a wish as it's granted.
data Burst { cell: Cell, starts_at: F64 }

pub type Painter {
  sheen: HTMLCanvasElement,
  stamp: HTMLCanvasElement,
  patches: HTMLCanvasElement,
  still: HTMLCanvasElement,
  subject: Subject? = none,
  growth: Growth? = none,
  bursts: List<Burst> = [],
  errands: List<Errand> = [],
}

pub fn Painter.new() -> Painter {
  Painter { sheen: new_layer(1), stamp: new_layer(1), patches: new_layer(1), still: new_layer(1) }
}

// The browser wipes these if it restarts its graphics. A painter has the same ones all its life.
pub fn Painter.layers(self) -> List<HTMLCanvasElement> { [@sheen, @stamp, @patches, @still] }

// Has the next `paint` draw every layer again.
pub fn Painter.start_over(edit self) { @subject = none }

// Returns the pen, for drawing over the picture.
pub fn Painter.paint(edit self, canvas: HTMLCanvasElement, town: Town, frame: Frame) -> Pen {
  seconds = frame.seconds else 0.0
  subject = Subject {
    film: town.film,
    moves: town.moves,
    is_building: frame.is_building,
    size: canvas.width,
  }

  if subject != @subject {
    if @subject is none {
      bubble.paint_sheen(@sheen)
      sprites.paint_stamp(@stamp)
    }

    if subject.film != @subject?.film { bubble.paint_patches(@patches, town.film) }
    @growth = if frame.seconds is some(now) and @is_one_turn_behind(subject) {
      growth_of(town, now)
    } else {
      none
    }

    @bursts = if @growth is some(growth) { bursts_in(town, growth) } else { [] }
    @paint_still(town, subject)
  } else if @growth is some(growth) and (frame.seconds else growth.ends_at) >= growth.ends_at {
    @growth = none
    @paint_still(town, subject)
  }

  pen = start_picture(canvas)
  bubble.draw_sheen(pen, @sheen, seconds)
  show_layer(pen, @still)
  if @growth is some(growth) { draw_growth(pen, town, growth, seconds) }
  sprites.draw(pen, @errands, @stamp, seconds)
  pen
}

// Marks the wishes over the picture that `paint` has just made.
pub fn Painter.mark_wishes(self, pen: Pen, town: Town, frame: Frame) {
  charms.draw(pen, town, frame.is_building)
  now = frame.seconds else return
  for burst in @bursts {
    progress = (now - burst.starts_at) / seconds_to_burst
    if 0.0 < progress < 1.0 { charms.draw_burst(pen, burst.cell, progress) }
  }
}

fn bursts_in(town: Town, growth: Growth) -> List<Burst> {
  wishes.settled_on_latest_turn(town).filter(outcome => outcome.is_granted).map(outcome => {
    cell = outcome.wish.cell
    Burst {
      cell,
      starts_at: growth.starts_at + F64(town.ice.tiles[cell].froze.wave) * seconds_a_wave,
    }
  })
}

// An earlier tile that's put back adds a turn too, but then the latest tiles are already there.
fn Painter.is_one_turn_behind(self, subject: Subject) -> Bool {
  @subject is some(shown)
    and shown.film == subject.film
    and shown.moves.size + 1 == subject.moves.size
    and shown.moves == subject.moves[..shown.moves.size]
}

fn Painter.paint_still(edit self, town: Town, subject: Subject) {
  @subject = subject
  @errands = sprites.errands_in(town)
  resize(@still, subject.size)
  pen = start_picture(@still)

  // Once a town is finished, its ground fades so that the snowflake stands out.
  pen.global_alpha = if subject.is_building { 1.0 } else { 0.55 }
  bubble.draw_ground(pen, town.film, @patches)
  pen.global_alpha = 1.0
  bubble.draw_highlights(pen)
  if subject.is_building { bubble.draw_grid(pen) }
  grown =
    town.ice.tiles.keys().filter(cell => not (@growth is some(growth) and growth.cells.has(cell)))
  tiles.draw_tiles(pen, town, grown, _ => 1.0)
  tiles.draw_failures(pen, town)
}

fn growth_of(town: Town, now: F64) -> Growth {
  cells = town.ice.tiles.keys().filter(cell => town.ice.tiles[cell].froze.turn == town.moves.size)
  last_wave = cells.map(cell => town.ice.tiles[cell].froze.wave).max() else 0
  Growth { cells, starts_at: now, ends_at: now + F64(last_wave) * seconds_a_wave + seconds_to_grow }
}

// How far through its growing time a tile is, from 0 to 1.
fn Growth.progress(self, tile: Tile, now: F64) -> F64 {
  ((now - @starts_at - F64(tile.froze.wave) * seconds_a_wave) / seconds_to_grow).clamp(0.0, 1.0)
}

// Each tile shoots out and then slows, in a flash that fades.
fn draw_growth(pen: Pen, town: Town, growth: Growth, now: F64) {
  tiles.draw_tiles(
    pen,
    town,
    growth.cells,
    tile => 1.0 - (1.0 - growth.progress(tile, now)).powi(3),
  )
  for cell in growth.cells {
    progress = growth.progress(town.ice.tiles[cell], now)
    if progress > 0.0 {
      glow(pen, lens.point_of(cell), 25.0 + 45.0 * progress, "225 245 255", 0.8 * (1.0 - progress))
    }
  }
}
