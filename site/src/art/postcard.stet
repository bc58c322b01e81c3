// A picture of a finished town to keep, with its name underneath.
import browser
import random
import ../rules/town { Town }
import ./drawing { Pen, glow, new_layer, pen_of }
import ./lens { Point }
import ./painter { Frame, Painter }

const width = 1600
const height = 1860
const margin = 60

pub fn draw(town: Town, title: Str, caption: Str) -> HTMLCanvasElement {
  bubble = new_layer(width - 2 * margin)
  var painter = Painter()
  _ = painter.paint(bubble, town, Frame { is_building: false, seconds: none })

  card = new_layer(width)
  card.height = height
  pen = pen_of(card)
  draw_night(pen)
  pen.draw_image(bubble, margin, margin)
  pen.text_align = :center
  pen.fill_style = "#e6f4ff"
  pen.font = `104px "Iowan Old Style", "Palatino Linotype", Georgia, serif`
  pen.fill_text(title, width / 2, height - 190)
  pen.fill_style = "#b4c7e2"
  pen.font = "38px system-ui, sans-serif"
  pen.fill_text(caption, width / 2, height - 110)
  card
}

fn draw_night(pen: Pen) {
  sky = pen.create_linear_gradient(0, 0, 0, height)
  sky.add_color_stop(0, "#050a19")
  sky.add_color_stop(1, "#14244d")
  pen.fill_style = sky
  pen.fill_rect(0, 0, width, height)
  var rng = random.new(6)
  for _ in 0..140 {
    snow = Point { x: rng.float() * F64(width), y: rng.float() * F64(width) }
    glow(pen, snow, 3.0 + 9.0 * rng.float(), "210 230 255", 0.6 * rng.float())
  }
}
