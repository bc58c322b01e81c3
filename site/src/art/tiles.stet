// Draws the town's ice, and the copies that failed.
import browser
import math { pi }
import ../rules/hex { Cell }
import ../rules/ice { Tile }
import ../rules/pieces
import ../rules/town { Town }
import ./colors
import ./lens { Point, point_of, polar }
import ./drawing { Pen, fill, glow, stroke, trace_circle, trace_polygon }
import ./shapes { add_line }

const knit_light = "120 255 225"

// Draws these tiles of the town. `growth_of` says how far each has grown, from 0 to 1.
pub fn draw_tiles(pen: Pen, town: Town, cells: [Cell], growth_of: fn(Tile) -> F64) {
  for cell in cells {
    draw_underlay(pen, town, cell, growth_of(town.ice.tiles[cell]))
  }

  // The oldest ice goes on top, so that each tile seems to grow from under its parent.
  for cell in reverse cells { draw_tile(pen, town, cell, growth_of(town.ice.tiles[cell])) }
}

// The plate of clear ice under a tile, and the lace that ties it to the ice that was there before
// it.
fn draw_underlay(pen: Pen, town: Town, cell: Cell, growth: F64) {
  if growth <= 0.0 { return }
  tile = town.ice.tiles[cell]
  middle = point_of(cell)
  glow(pen, middle, 50.0, shapes.frost_light, 0.24 * growth)
  trace_polygon(pen, lens.corners_of(cell, size: 0.92 * growth))
  fill(pen, "rgb({shapes.frost_light} / 0.1)")
  stroke(pen, "rgb({shapes.frost_light} / 0.2)", 1.0)
  pen.begin_path()
  for other in town.ice.icy_neighbors(cell) {
    is_older = town.ice.tiles[other].froze.turn <= tile.froze.turn
    if is_older and (tile.is_knit or (town.ice.is_paved(cell) and town.ice.is_paved(other))) {
      add_line(pen, point_of(other), point_of(other) + (middle - point_of(other)) * growth)
    }
  }

  if tile.is_knit {
    stroke(pen, "rgb({knit_light} / 0.25)", 9.0)
    stroke(pen, "rgb({knit_light})", 2.6)
    glow(pen, middle, 32.0, knit_light, 0.7 * growth)
  } else {
    stroke(pen, "rgb(215 238 255 / 0.55)", 1.4)
  }
}

fn draw_tile(pen: Pen, town: Town, cell: Cell, growth: F64) {
  if growth <= 0.0 { return }
  piece = town.ice.tiles[cell].plan.piece
  root = root_of(town, cell)
  heading = if piece == :crystal { Point { y: -50.0 } } else { point_of(cell) - root }
  middle = root + (point_of(cell) - root) * growth
  pen.save()
  pen.translate(middle.x, middle.y)
  pen.rotate(heading.angle())
  pen.scale(heading.length() * growth, heading.length() * growth)
  shapes.draw_piece(pen, piece, pieces.helps(town.film.ground_at(cell), piece))
  pen.restore()
}

// The point that a tile grows out of. If it could as well have grown from the next tile around,
// that's halfway between the two, so that it doesn't lean to one side.
fn root_of(town: Town, cell: Cell) -> Point {
  tile = town.ice.tiles[cell]
  parent = town.ice.tiles[tile.parent]
  twin = town.ice.icy_neighbors(cell).first_where(other => {
    neighbor = town.ice.tiles[other]
    other.touches(tile.parent)
      and town.ice.is_paved(other)
      and neighbor.depth == parent.depth
      and neighbor.froze.turn < tile.froze.turn
  })

  (point_of(tile.parent) + point_of(twin else tile.parent)) / 2.0
}

pub fn draw_failures(pen: Pen, town: Town) {
  for cell, _ in town.failed { draw_failure(pen, town, cell) }
}

pub fn draw_failure(pen: Pen, town: Town, cell: Cell) {
  if pieces.spoils(town.film.ground_at(cell), town.failed[cell].piece) {
    draw_shards(pen, point_of(cell))
  } else {
    draw_dew(pen, point_of(cell))
  }
}

// What's left of a copy that its ground spoiled.
pub fn draw_shards(pen: Pen, middle: Point) {
  for (turn, length) in [(0.1, 14.0), (0.55, 9.0), (0.9, 13.0), (1.3, 10.0), (1.7, 12.0)] {
    angle = turn * pi
    trace_polygon(pen, [
      middle + polar(3.0, angle),
      middle + polar(length * 0.6, angle - 0.35),
      middle + polar(length, angle),
      middle + polar(length * 0.7, angle + 0.25),
    ])
    stroke(pen, "rgb(20 10 40 / 0.5)", 2.5)
    fill(pen, "#ffd9cf")
  }
}

// A copy that's waiting for better neighbors is a drop of water that hasn't frozen.
pub fn draw_dew(pen: Pen, middle: Point) {
  trace_circle(pen, middle, 8.0)
  fill(pen, "rgb(120 180 255 / 0.35)")
  stroke(pen, colors.dew, 1.3)
  trace_circle(pen, middle + Point { x: -2.6, y: -2.8 }, 1.9)
  fill(pen, "white")
}
