// Draws what helps the player to aim: where a tile can go, what would become of its copies, and
// what a lift would change.
import browser
import ../rules/forecast { Forecast, Landing, Tone }
import ../rules/hex { Cell }
import ../rules/lift { Lift, Prospect }
import ../rules/town { Town }
import ./colors
import ./shapes
import ./lens { Point, corners_of, point_of }
import ./drawing { Pen, fill, stroke, trace_circle, trace_polygon }
import ./tiles

// `openings` are the cells where the tile in hand would take.
pub fn draw_openings(pen: Pen, openings: [Cell], seconds: F64) {
  pulse = 0.5 + 0.5 * (seconds * 2.5).sin()
  if openings == [hex.center] {
    trace_polygon(pen, corners_of(hex.center, size: 0.9 + 0.2 * pulse))
    fill(pen, "rgb(200 235 255 / 0.25)")
    stroke(pen, "white", 2.5)
  }

  for cell in openings {
    trace_circle(pen, point_of(cell), 2.6)
    fill(pen, "rgb(215 240 255 / {0.35 + 0.25 * pulse})")
  }
}

pub fn draw_forecast(pen: Pen, forecast: Forecast) {
  taking = forecast.landings.filter(landing => landing.fate == :takes).map(landing => landing.cell)
  pen.global_alpha = 0.6
  tiles.draw_tiles(pen, forecast.after, taking + forecast.woken, _ => 1.0)
  pen.global_alpha = 1.0
  for landing in forecast.landings { draw_landing(pen, landing, forecast) }
}

table color_of(tone: Tone) -> Str {
  :built   => "rgb(255 255 255 / 0.5)"
  :takes   => colors.mint
  :thrives => colors.gold
  :waits   => colors.dew
  :spoiled => colors.ember
}

fn draw_landing(pen: Pen, landing: Landing, forecast: Forecast) {
  middle = point_of(landing.cell)
  tone = forecast.tone_of(landing)
  color = color_of(tone)
  if tone is :waits | :spoiled { pen.set_line_dash([4.0, 6.0]) }
  draw_border(pen, landing.cell, color, if landing.cell == forecast.move.cell { 3.4 } else { 1.8 })
  pen.set_line_dash(List<F64>())
  match tone {
    :takes | :thrives => draw_label(pen, "+{landing.sprites}", middle + Point { y: -35.0 }, color)
    :spoiled => draw_cross(pen, middle)
    :waits => if forecast.taking() > 0 { tiles.draw_dew(pen, middle) }
    :built => {}
  }
}

pub fn draw_prospect(pen: Pen, town: Town, prospect: Prospect, aim: Cell) {
  match prospect {
    :allowed(it) => draw_lift(pen, it)
    :refused(:needed_by(later)) => for cell in lift.cells_of(town, later) {
      draw_border(pen, cell, colors.gold, 4.0)
    }
    :refused(_) => {}
  }

  draw_border(pen, aim, "white", 3.4)
}

// What would leave is shaded, and any ice that would come in its place is drawn faintly over it.
fn draw_lift(pen: Pen, it: Lift) {
  for cell in it.going + it.thawing {
    trace_polygon(pen, corners_of(cell, size: 0.98))
    fill(pen, "rgb(8 14 36 / 0.6)")
  }

  pen.global_alpha = 0.6
  tiles.draw_tiles(pen, it.after, it.freezing, _ => 1.0)
  pen.global_alpha = 1.0
  for cell in it.freezing { draw_border(pen, cell, colors.mint, 3.0) }
  pen.set_line_dash([4.0, 6.0])
  for cell in it.thawing { draw_border(pen, cell, colors.dew, 3.0) }
  pen.set_line_dash(List<F64>())
  for cell in it.thawing {
    if it.after.failed.has(cell) { tiles.draw_failure(pen, it.after, cell) }
  }

  for cell in it.going {
    draw_border(pen, cell, colors.ember, 3.0)
    draw_arrow(pen, point_of(cell))
  }
}

fn draw_border(pen: Pen, cell: Cell, color: Str, width: F64) {
  trace_polygon(pen, corners_of(cell, size: 0.98))
  stroke(pen, color, width)
}

fn draw_arrow(pen: Pen, middle: Point) {
  tip = middle + Point { y: -12.0 }
  pen.begin_path()
  for end in [Point { y: 12.0 }, Point { x: -9.0, y: -3.0 }, Point { x: 9.0, y: -3.0 }] {
    shapes.add_line(pen, tip, middle + end)
  }

  stroke(pen, "rgb(10 10 35 / 0.7)", 9.0)
  stroke(pen, colors.ember, 4.5)
}

// Dims the bubble but for a flaw, and rings its five fellows for comparison.
pub fn draw_spotlight(pen: Pen, flaw: Cell) {
  middle = point_of(flaw)
  shade = pen.create_radial_gradient(middle.x, middle.y, 35, middle.x, middle.y, 110)
  shade.add_color_stop(0, "rgb(5 10 25 / 0)")
  shade.add_color_stop(1, "rgb(5 10 25 / 0.55)")
  trace_circle(pen, Point {}, lens.bubble_radius)
  pen.fill_style = shade
  pen.fill()
  for cell in flaw.copies() {
    trace_circle(pen, point_of(cell), 34.0)
    if cell == flaw {
      stroke(pen, colors.gold, 3.0)
    } else {
      stroke(pen, "rgb(255 255 255 / 0.6)", 1.5)
    }
  }
}

fn draw_cross(pen: Pen, middle: Point) {
  pen.begin_path()
  for arm in [Point { x: 9.0, y: 9.0 }, Point { x: 9.0, y: -9.0 }] {
    shapes.add_line(pen, middle - arm, middle + arm)
  }

  stroke(pen, "rgb(10 10 35 / 0.7)", 8.0)
  stroke(pen, colors.ember, 3.5)
}

fn draw_label(pen: Pen, text: Str, middle: Point, color: Str) {
  pen.font = "bold 20px system-ui, sans-serif"
  pen.text_align = :center
  pen.text_baseline = :middle
  pen.line_width = 5
  pen.stroke_style = "rgb(8 14 36 / 0.9)"
  pen.stroke_text(text, middle.x, middle.y)
  pen.fill_style = color
  pen.fill_text(text, middle.x, middle.y)
}
