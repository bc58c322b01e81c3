// Draws the bubble, before any ice is on it.
import browser
import math { tau }
import random
import ../rules/film { Film }
import ../rules/hex { Cell }
import ./lens { Point, bubble_radius, polar }
import ./drawing { Pen, fill, fill_layer, glow, show_layer, stroke, trace_circle, trace_polygon }
import ./pigment

// Soap film is soft, so it can be worked out at a low resolution and stretched.
const sheen_pixels = 320
const patch_pixels = 560

pub fn paint_sheen(layer: HTMLCanvasElement) {
  fill_layer(layer, pigment.sheen(sheen_pixels), sheen_pixels)
}

pub fn paint_patches(layer: HTMLCanvasElement, film: Film) {
  fill_layer(layer, pigment.patches(film, patch_pixels), patch_pixels)
}

// The sheen drifts slowly around the bubble, under everything else.
pub fn draw_sheen(pen: Pen, sheen: HTMLCanvasElement, seconds: F64) {
  pen.save()
  trace_circle(pen, Point {}, bubble_radius)
  pen.clip()
  pen.rotate(seconds * 0.03)
  show_layer(pen, sheen)
  pen.restore()
}

pub fn draw_ground(pen: Pen, film: Film, patches: HTMLCanvasElement) {
  show_layer(pen, patches)
  for cell, ground in film.marks {
    if ground == :dust { draw_dust(pen, cell) }
  }
}

fn draw_dust(pen: Pen, cell: Cell) {
  var rng = random.new(cell.q * 100 + cell.r)
  glow(pen, lens.point_of(cell), 26.0, "205 190 165", 0.45)
  for _ in 0..16 {
    offset = polar(0.36 * rng.float().sqrt(), tau * rng.float())
    trace_circle(pen, lens.bend(lens.flat_point_of(cell) + offset), 0.7 + 1.7 * rng.float().powi(2))
    fill(pen, "rgb(226 208 178 / {0.5 + 0.5 * rng.float()})")
  }
}

// The rim, and the moon's reflection.
pub fn draw_highlights(pen: Pen) {
  trace_circle(pen, Point {}, bubble_radius)
  stroke(pen, "rgb(190 225 255 / 0.1)", 12.0)
  stroke(pen, "rgb(225 240 255 / 0.7)", 1.6)
  for (from, to, strength) in [(205.0, 243.0, 0.5), (247.0, 251.0, 0.5), (25.0, 60.0, 0.2)] {
    pen.begin_path()
    pen.arc(0, 0, bubble_radius - 15.0, from.to_radians(), to.to_radians())
    stroke(pen, "rgb(255 255 255 / {strength * 0.2})", 14.0)
    stroke(pen, "rgb(255 255 255 / {strength})", 5.0)
  }
}

pub fn draw_grid(pen: Pen) {
  for cell in hex.all_cells() {
    trace_polygon(pen, lens.corners_of(cell))
    stroke(pen, "rgb(190 220 255 / 0.055)", 1.0)
  }
}
