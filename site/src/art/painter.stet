// Puts the picture together. What seldom changes is kept in layers between frames.
import browser
import ../rules/film { Film }
import ./bubble
import ./pen { new_layer, show_layer, start_picture }

pub type Painter {
  sheen: HTMLCanvasElement,
  patches: HTMLCanvasElement,
  // Everything that's still, at the canvas's own size.
  still: HTMLCanvasElement,
  film: Film,
}

pub fn Painter.new(film: Film) -> Painter {
  Painter {
    sheen: bubble.new_sheen(),
    patches: bubble.new_patches(film),
    still: new_layer(1),
    film,
  }
}

pub fn Painter.paint(edit self, canvas: HTMLCanvasElement, seconds: F64) {
  if @still.width != canvas.width { @paint_still(canvas.width) }
  pen = start_picture(canvas)
  bubble.draw_sheen(pen, @sheen, seconds)
  show_layer(pen, @still)
}

fn Painter.paint_still(edit self, size: Int) {
  @still = new_layer(size)
  pen = start_picture(@still)
  bubble.draw_ground(pen, @film, @patches)
  bubble.draw_grid(pen)
}
