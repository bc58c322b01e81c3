// The colors of the soap film, worked out a pixel at a time.
import math { tau }
import ../rules/film { Film, Ground }
import ./lens { Point }

// Red, green, blue and opacity, each from 0 to 1.
data Color { red: F64 = 0.0, green: F64 = 0.0, blue: F64 = 0.0, alpha: F64 = 1.0 }
Color is vector

const transparent = Color { alpha: 0.0 }
const night = Color { red: 0.07, green: 0.13, blue: 0.27 }
const silver = Color { red: 0.75, green: 0.85, blue: 1.0 }

// A patch shades from the color of its shore to the color of its depths.
data Shades { ground: Ground, shore: Color, depths: Color }

const patch_shades = [
  Shades {
    ground: :rose,
    shore: Color { red: 0.55, green: 0.3, blue: 1.0 },
    depths: Color { red: 1.0, green: 0.33, blue: 0.62 },
  },
  Shades {
    ground: :gold,
    shore: Color { red: 1.0, green: 0.45, blue: 0.25 },
    depths: Color { red: 1.0, green: 0.76, blue: 0.2 },
  },
  // Real soap film turns silver and then black as it thins.
  Shades { ground: :thin, shore: silver, depths: Color { red: 0.0, green: 0.01, blue: 0.04 } },
]

fn mix(from: Color, to: Color, share: F64) -> Color { from + (to - from) * share }

// Rises smoothly from 0 at `low` to 1 at `high`.
fn ramp(low: F64, high: F64, value: F64) -> F64 {
  share = ((value - low) / (high - low)).clamp(0.0, 1.0)
  share * share * (3.0 - 2.0 * share)
}

fn put(edit pixels: List<u8>, color: Color) {
  for channel in [color.red, color.green, color.blue, color.alpha] {
    pixels.push(u8((channel * 255.0).to_int_clamped(0, 255)))
  }
}

// Where the middle of a row or a column of pixels is in the picture.
fn position_of(index: Int, size: Int) -> F64 {
  ((F64(index) + 0.5) / F64(size) - 0.5) * lens.picture_size
}

// The rainbow swirls of clear film, as a square image with four bytes to a pixel.
pub fn sheen(size: Int) -> List<u8> {
  var pixels = List<u8>()
  for row in 0..size {
    for column in 0..size {
      put(edit pixels, sheen_at(Point { x: position_of(column, size), y: position_of(row, size) }))
    }
  }

  pixels
}

fn sheen_at(point: Point) -> Color {
  var swirled = lens.flatten(point) * 0.26
  for fold in [1.0, 1.7, 2.6] {
    swirled.x += 0.7 / fold * (fold * swirled.y + 1.9 * fold).sin()
    swirled.y += 0.7 / fold * (fold * swirled.x + 4.1 * fold).cos()
  }

  out = min(point.length() / lens.bubble_radius, 1.0)
  thickness = tau * (0.3 * swirled.y + 0.14 * swirled.x + out * out * out)
  rainbow = Color {
    red: 0.42 + 0.42 * thickness.cos(),
    green: 0.6 + 0.32 * (thickness + 2.3).cos(),
    blue: 0.85 + 0.15 * (thickness + 4.6).cos(),
  }

  // A bubble reflects the most where it's seen edge on.
  mix(night, rainbow, 0.1 + 0.12 * out.powi(4) + 0.7 * out.powi(30))
}

// The pools and thin spots, as a square image that's transparent everywhere else.
pub fn patches(film: Film, size: Int) -> List<u8> {
  marks = film.marks.map((cell, ground) => Mark {
    ground,
    flat: lens.flat_point_of(cell),
    y: lens.point_of(cell).y,
  })

  var pixels = List<u8>()
  for row in 0..size {
    y = position_of(row, size)
    near = marks.filter(mark => mark.ground != :dust and (mark.y - y).abs() < 70.0)
    for column in 0..size {
      put(edit pixels, patch_at(Point { x: position_of(column, size), y }, near))
    }
  }

  pixels
}

data Mark { ground: Ground, flat: Point, y: F64 }

// Each marked cell adds depth around itself, so that neighbors run together like drops.
fn patch_at(point: Point, marks: [Mark]) -> Color {
  flat = wobbled(lens.flatten(point))
  var color = transparent
  for shades in patch_shades {
    var depth = 0.0
    for mark in marks {
      if mark.ground == shades.ground {
        depth += depth_from(mark.flat.x - flat.x, mark.flat.y - flat.y)
      }
    }

    if depth == 0.0 { continue }
    shaded = shade(shades, depth, flat)
    if shaded.alpha > color.alpha { color = shaded }
  }

  color
}

fn wobbled(flat: Point) -> Point {
  Point { x: flat.x + 0.06 * (3.1 * flat.y).sin(), y: flat.y + 0.06 * (2.7 * flat.x).sin() }
}

fn depth_from(across: F64, down: F64) -> F64 {
  closeness = max(1.0 - (across * across + down * down) / 1.2, 0.0)
  closeness * closeness * closeness
}

fn shade(shades: Shades, depth: F64, flat: Point) -> Color {
  if shades.ground == :thin {
    color = mix(shades.shore, shades.depths, ramp(0.3, 0.6, depth))
    return Color { ..color, alpha: 0.72 * ramp(0.25, 0.62, depth) }
  }

  // Light that's reflected by both faces of the film makes fringes, as it does on oil.
  fringe = (9.0 * depth + 2.6 * (1.3 * flat.x + (1.7 * flat.y).sin()).sin() + 3.0 * flat.y).sin()
  color = mix(shades.shore, shades.depths, ramp(0.25, 0.7, depth) * (0.85 + 0.15 * fringe))
  alpha = 0.2 * ramp(0.0, 0.35, depth) + (0.34 + 0.05 * fringe) * ramp(0.36, 0.6, depth)
  Color { ..color, alpha }
}
