// A picture of a finished town to keep, with its name and its stars underneath.
import browser
import random
import ../rules/town { Town }
import ../rules/wishes
import ./charms
import ./colors
import ./drawing { Pen, fill, glow, new_layer, pen_of, stroke }
import ./lens { Point }
import ./painter { Frame, Painter }

const width = 1600
const height = 1860
const margin = 60

pub fn draw(town: Town, title: Str, caption: Str) -> HTMLCanvasElement {
  bubble = new_layer(width - 2 * margin)
  var painter = Painter()
  _ = painter.paint(bubble, town, Frame { is_building: false, seconds: none })

  card = new_layer(width)
  card.height = height
  pen = pen_of(card)
  draw_night(pen)
  pen.draw_image(bubble, margin, margin)
  pen.text_align = :center
  pen.fill_style = "#e6f4ff"
  pen.font = `104px "Iowan Old Style", "Palatino Linotype", Georgia, serif`
  pen.fill_text(title, width / 2, height - 210)
  pen.fill_style = "#b4c7e2"
  pen.font = "38px system-ui, sans-serif"
  pen.fill_text(caption, width / 2, height - 65)
  draw_stars(pen, wishes.stars_in(town), wishes.on(town.film).size)
  card
}

fn draw_stars(pen: Pen, earned: Int, out_of: Int) {
  pen.line_join = :round
  for i in 0..out_of {
    x = F64(width / 2 + 38 * (2 * i + 1 - out_of))
    charms.trace_star(pen, Point { x, y: F64(height - 148) }, 28.0)
    if i < earned { fill(pen, colors.gold) }
    stroke(pen, if i < earned { colors.gold } else { "#6f82a6" }, 3.0)
  }
}

fn draw_night(pen: Pen) {
  sky = pen.create_linear_gradient(0, 0, 0, height)
  sky.add_color_stop(0, "#050a19")
  sky.add_color_stop(1, "#14244d")
  pen.fill_style = sky
  pen.fill_rect(0, 0, width, height)
  var rng = random.new(6)
  for _ in 0..140 {
    snow = Point { x: rng.float() * F64(width), y: rng.float() * F64(width) }
    glow(pen, snow, 3.0 + 9.0 * rng.float(), "210 230 255", 0.6 * rng.float())
  }
}
