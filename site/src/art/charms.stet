// Marks the wishes on the bubble. A charm's outline says what's wished for, and leaves the middle
// of its cell clear. A badge at its foot says whether the wish is open, granted or lost.
import browser
import math { pi, tau }
import ../rules/hex { Cell }
import ../rules/town { Town }
import ../rules/wishes { Kind, State }
import ./colors
import ./drawing { Pen, fill, glow, stroke, trace_circle, trace_polygon }
import ./lens { Point, point_of, polar }
import ./shapes

// These are SVG paths, in the picture's units: an arch under a deck, a flower and a steeple.
pub table outline_of(kind: Kind) -> Str {
  :bridge => "M-31-25H31M-31 22H-23V0A23 23 0 0 1 23 0V22H31M-23-25V0M23-25V0"
  :garden => "M-12-17A12.5 12.5 0 1 1 12-17A12.5 12.5 0 1 1 20 6A12.5 12.5 0 1 1 0 21A12.5 12.5 0 1 1-20 6A12.5 12.5 0 1 1-12-17Z"
  :spire  => "M0-31Q-10 2-23 21H23Q10 2 0-31Z"
}

pub const badge_offset = Point { x: 24.0, y: 22.0 }
const shadow = "rgb(8 14 36 / 0.8)"

table color_of(state: State) -> Str {
  :open    => "white"
  :granted => colors.gold
  :lost    => colors.ember
}

// On a finished town the outlines are faint and the badges small, so that the snowflake stands out.
pub fn draw(pen: Pen, town: Town, is_building: Bool) {
  for wish in wishes.on(town.film) {
    state = wish.state_in(town)
    middle = point_of(wish.cell)
    pen.save()
    pen.translate(middle.x, middle.y)
    if is_building {
      draw_outline(pen, wish.kind, shadow, 8.0)
      draw_outline(pen, wish.kind, color_of(state), if state == :lost { 2.0 } else { 3.6 })
    } else {
      pen.global_alpha = 0.7
      draw_outline(pen, wish.kind, color_of(state), 1.4)
      pen.global_alpha = 1.0
    }

    pen.translate(badge_offset.x, badge_offset.y)
    if not is_building { pen.scale(0.7, 0.7) }
    draw_badge(pen, state)
    pen.restore()
  }
}

fn draw_outline(pen: Pen, kind: Kind, color: Str, width: F64) {
  pen.stroke_style = color
  pen.line_width = width
  pen.stroke(Path2D(outline_of(kind)))
}

// A hollow star, a full one or a cross.
fn draw_badge(pen: Pen, state: State) {
  if state == :lost {
    pen.begin_path()
    for arm in [Point { x: 8.0, y: 8.0 }, Point { x: 8.0, y: -8.0 }] {
      shapes.add_line(pen, Point {} - arm, arm)
    }

    stroke(pen, shadow, 10.0)
    stroke(pen, color_of(state), 4.5)
  } else {
    trace_star(pen, Point {}, if state == :granted { 16.0 } else { 14.0 })
    stroke(pen, shadow, 6.0)
    fill(pen, if state == :granted { colors.gold } else { "#080e24" })
    stroke(pen, color_of(state), 2.2)
  }
}

pub fn trace_star(pen: Pen, middle: Point, radius: F64) {
  trace_polygon(pen, List.filled_by(10, point => {
    middle
      + polar(if point % 2 == 0 { radius } else { radius * 0.48 }, F64(point) * pi / 5.0 - pi / 2.0)
  }))
}

// A ring of stars flies out of a wish that's just been granted, as `progress` goes from 0 to 1.
pub fn draw_burst(pen: Pen, cell: Cell, progress: F64) {
  middle = point_of(cell)
  reach = 120.0 * (1.0 - (1.0 - progress).powi(3))
  glow(pen, middle, 40.0 + reach, shapes.gold_light, 0.9 * (1.0 - progress))
  trace_circle(pen, middle, reach * 0.8)
  stroke(pen, "rgb({shapes.gold_light} / {1.0 - progress})", 3.0)
  for ray in 0..12 {
    share = if ray % 2 == 0 { 1.0 } else { 0.6 }
    spot = middle + polar(reach * share, F64(ray) * tau / 12.0 + progress * 0.7)
    trace_star(pen, spot, 16.0 * share * (1.0 - progress * progress))
    fill(pen, colors.gold)
  }
}
