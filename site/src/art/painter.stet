// Puts the picture together. What seldom changes is kept in layers between frames.
import browser
import ../rules/film { Film }
import ../rules/town { Move, Town }
import ./bubble
import ./pen { Pen, new_layer, show_layer, start_picture }
import ./tiles

pub type Painter {
  sheen: HTMLCanvasElement,
  patches: HTMLCanvasElement,
  // Everything that's still, at the canvas's own size.
  still: HTMLCanvasElement,
  // What the layers were last drawn from.
  film: Film = Film {},
  moves: List<Move> = [],
  is_building: Bool = false,
}

pub fn Painter.new() -> Painter {
  Painter { sheen: bubble.new_sheen(), patches: new_layer(1), still: new_layer(1) }
}

// Returns the pen, for drawing over the picture.
pub fn Painter.paint(
  edit self,
  canvas: HTMLCanvasElement,
  town: Town,
  is_building: Bool,
  seconds: F64,
) -> Pen {
  is_new_bubble = town.film != @film
  if is_new_bubble {
    @film = town.film
    @patches = bubble.new_patches(town.film)
  }

  if is_new_bubble
      or town.moves != @moves
      or is_building != @is_building
      or @still.width != canvas.width {
    @is_building = is_building
    @moves = town.moves
    @paint_still(town, canvas.width)
  }

  pen = start_picture(canvas)
  bubble.draw_sheen(pen, @sheen, seconds)
  show_layer(pen, @still)
  pen
}

fn Painter.paint_still(edit self, town: Town, size: Int) {
  @still.width = size
  @still.height = size
  pen = start_picture(@still)

  // Once a town is finished, its ground fades so that the snowflake stands out.
  pen.global_alpha = if @is_building { 1.0 } else { 0.5 }
  bubble.draw_ground(pen, town.film, @patches)
  pen.global_alpha = 1.0
  bubble.draw_highlights(pen)
  if @is_building { bubble.draw_grid(pen) }
  tiles.draw_tiles(pen, town, town.ice.tiles.keys(), _ => 1.0)
  tiles.draw_failures(pen, town)
}
