// The shape of each piece. A shape is drawn around (0, 0) and points to the right. Its unit is one
// cell's width, so the tile that it grew from is at (-1, 0).
import browser
import math { pi, tau }
import ../rules/pieces { Piece }
import ./colors
import ./lens { Point, polar }
import ./drawing { Pen, fill, glow, stroke, trace_circle, trace_polygon }

pub const frost = "#eef8ff"
pub const frost_light = "150 210 255"
pub const gold_light = "255 205 110"
const wall = "#4a76bd"
const leaf = "#d6fff4"

// Ice branches at this angle.
const branch = pi / 3.0

// A piece thrives if its ground helps it.
pub fn draw_piece(pen: Pen, piece: Piece, thrives: Bool) {
  match piece {
    :crystal => draw_crystal(pen)
    :street => draw_street(pen, thrives)
    :spire => draw_spire(pen, thrives)
    :fern => draw_fern(pen, thrives)
  }
}

fn at(x: F64, y: F64) -> Point { Point { x, y } }

fn trace_hexagon(pen: Pen, radius: F64) {
  trace_polygon(pen, List.filled_by(6, corner => polar(radius, F64(corner) * branch)))
}

pub fn add_line(pen: Pen, from: Point, to: Point) {
  pen.move_to(from.x, from.y)
  pen.line_to(to.x, to.y)
}

pub fn draw_sparkle(pen: Pen, middle: Point, radius: F64, color: Str) {
  trace_polygon(pen, List.filled_by(8, point => {
    middle + polar(if point % 2 == 0 { radius } else { radius * 0.22 }, F64(point) * tau / 8.0)
  }))

  fill(pen, color)
}

fn draw_crystal(pen: Pen) {
  glow(pen, Point {}, 1.3, frost_light, 0.6)
  trace_hexagon(pen, 0.54)
  fill(pen, wall)
  stroke(pen, frost, 0.05)
  for corner in 0..6 {
    angle = F64(corner) * branch
    side = branch / 2.0
    trace_polygon(pen, [
      Point {},
      polar(0.25, angle - side),
      polar(0.52, angle),
      polar(0.25, angle + side),
    ])
    fill(pen, "#cfe8ff")
    stroke(pen, "white", 0.02)
  }

  trace_hexagon(pen, 0.13)
  fill(pen, colors.gold)
  glow(pen, Point {}, 0.5, gold_light, 0.9)
}

// A street's houses lean outward in pairs, like the barbs on a snowflake's arm.
fn draw_street(pen: Pen, thrives: Bool) {
  for side in [-1.0, 1.0] {
    pen.save()
    pen.translate(-0.56, 0)
    pen.rotate(side * branch)
    draw_house(pen)
    pen.restore()
  }

  pen.begin_path()
  add_line(pen, at(-1.0, 0.0), Point {})
  stroke(pen, frost, 0.09)
  trace_hexagon(pen, if thrives { 0.24 } else { 0.14 })
  fill(pen, wall)
  stroke(pen, frost, 0.04)
  if thrives {
    glow(pen, Point {}, 0.6, gold_light, 0.7)
    draw_sparkle(pen, Point {}, 0.22, "#fff3cf")
  }
}

fn draw_house(pen: Pen) {
  trace_polygon(pen, [at(0.0, -0.085), at(0.33, -0.085), at(0.33, 0.085), at(0.0, 0.085)])
  fill(pen, wall)
  stroke(pen, frost, 0.022)
  trace_polygon(pen, [at(0.32, -0.13), at(0.5, 0.0), at(0.32, 0.13)])
  fill(pen, frost)
  glow(pen, at(0.22, 0.0), 0.24, gold_light, 0.45)
  pen.fill_style = colors.gold
  pen.fill_rect(0.17, -0.045, 0.1, 0.09)
}

fn draw_spire(pen: Pen, thrives: Bool) {
  pen.begin_path()
  add_line(pen, at(-1.0, 0.0), at(-0.4, 0.0))
  stroke(pen, frost, 0.09)
  for (angle, size) in [
    (-branch, 0.62),
    (branch, 0.62),
    (-branch / 2.0, 0.85),
    (branch / 2.0, 0.85),
    (0.0, 1.25),
  ] {
    pen.save()
    pen.translate(-0.52, 0)
    pen.rotate(angle)
    pen.scale(size, size)
    draw_tower(pen, thrives)
    pen.restore()
  }

  glow(pen, at(0.7, 0.0), 0.4, if thrives { gold_light } else { frost_light }, 0.8)
  draw_sparkle(pen, at(0.7, 0.0), 0.17, "white")
}

// A tower has a lit face and a shaded one.
fn draw_tower(pen: Pen, is_gilded: Bool) {
  faces = if is_gilded {
    [(-1.0, "#fff0bd"), (1.0, "#dba23f")]
  } else {
    [(-1.0, "#d5e6ff"), (1.0, "#8398e8")]
  }

  for (side, color) in faces {
    trace_polygon(pen, [Point {}, at(0.16, side * 0.1), at(0.62, side * 0.15), at(1.0, 0.0)])
    fill(pen, color)
    stroke(pen, frost, 0.024)
  }

  trace_polygon(pen, [
    at(0.44, -0.045), at(0.58, -0.045), at(0.66, 0.0), at(0.58, 0.045), at(0.44, 0.045),
  ])
  fill(pen, if is_gilded { "white" } else { colors.gold })
  stroke(pen, "rgb(60 70 140 / 0.5)", 0.014)
}

// Where each pair of a fern's fronds leaves its stem, and how long they are.
const fronds = [
  (-0.56, 0.24), (-0.38, 0.42), (-0.18, 0.46), (0.02, 0.37), (0.2, 0.26), (0.36, 0.14),
]

fn draw_fern(pen: Pen, thrives: Bool) {
  pen.begin_path()
  add_line(pen, at(-1.0, 0.0), at(0.56, 0.0))
  stroke(pen, leaf, 0.045)
  pen.begin_path()
  for (x, length) in fronds {
    for side in [-1.0, 1.0] { add_frond(pen, at(x, 0.0), length, side * branch) }
  }

  stroke(pen, "rgb(110 240 210 / 0.16)", 0.13)
  stroke(pen, leaf, 0.024)
  if thrives { draw_blossoms(pen) }
}

fn add_frond(pen: Pen, root: Point, length: F64, angle: F64) {
  add_line(pen, root, root + polar(length, angle))
  for share in [0.42, 0.7] {
    fork = root + polar(length * share, angle)
    for side in [-1.0, 1.0] {
      add_line(pen, fork, fork + polar(length * 0.3 * (1.1 - share), angle + side * branch))
    }
  }
}

fn draw_blossoms(pen: Pen) {
  for (x, length) in fronds {
    for side in [-1.0, 1.0] {
      trace_circle(pen, at(x, 0.0) + polar(length, side * branch), 0.055)
      fill(pen, "#ffc2e2")
      stroke(pen, "rgb(255 120 190 / 0.5)", 0.04)
    }
  }
}
