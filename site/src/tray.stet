// The pieces to choose from.
import browser
import math { pi }
import ./art/drawing
import ./art/shapes
import ./game
import ./hand
import ./rules/pieces { Piece }
import ./words

pub view Tray() {
  <div class="tray" role="group" aria-label="Tiles">
    for piece in [Piece.street, :spire, :fern] {
      left = game.town.left_of(piece)
      <button
        class="plain tile"
        aria-label="{piece.title}, {left} left"
        aria-pressed={hand.piece == piece}
        disabled={left == 0 or game.town.moves.is_empty()}
        on.click={hand.choose(piece)}
      >
        <Emblem piece={piece}/>
        <strong>{piece.title}</strong>
        <small>"{left} left"</small>
      </button>
    }
  </div>
  if hand.piece is some(piece) { <p class="rule">{words.rule_for(piece)}</p> }

  // This only stands in for a piece's rule, so that the buttons don't move as Lift goes on.
  if hand.is_lifting and Piece.all.any(piece => game.town.left_of(piece) > 0) {
    <p class="rule">{words.lift_rule}</p>
  }
}

pub view Emblem(piece: Piece) {
  <canvas
    class="emblem"
    width="160"
    height="160"
    aria-hidden="true"
    on.mount={await keep_emblem_drawn(element, piece)}
  ></canvas>
}

// The browser wipes a canvas when it restarts its graphics.
fn keep_emblem_drawn(canvas: HTMLCanvasElement, piece: Piece) {
  loop {
    draw_emblem(canvas, piece)
    _ = await canvas.next_contextrestored()
  }
}

fn draw_emblem(canvas: HTMLCanvasElement, piece: Piece) {
  pen = drawing.start_picture(canvas)
  pen.rotate(-pi / 2.0)
  scale = if piece == :street { 720.0 } else { 460.0 }
  pen.scale(scale, scale)
  pen.translate(if piece == :street { 0.42 } else { -0.04 }, 0)
  shapes.draw_piece(pen, piece, false)
}
